// The same measurement in a program that uses tasks, which has a different heap.
import tasks
import ./memory

fn main() -> u8 {
  _ = tasks.sleep(1ms)
  memory.measure()
}
