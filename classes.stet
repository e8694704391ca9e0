// Sorts the sizes of blob into classes. Sizes that have the same layout are in the same class, and
// so share their groups.

import ./layout { BlobSize, GroupLength, Layout, layout_for, page_size, size_step }

const most_classes = page_size / size_step

pub type SizeClasses {
  pub readonly max_group_pages: GroupLength,
  pub readonly layouts: List<Layout>,  // By class.
  by_steps: List<u8>,                  // The class for each size, counted in steps of size_step.
}
  claim @layouts.size <= most_classes and @by_steps.size == most_classes + 1
  claim every steps, class in @by_steps {
    class < @layouts.size and @layouts[class] == layout_at(steps, @max_group_pages)
  }

  // A slot's size leads back to its class, so no two classes have the same layout.
  claim every class, layout in @layouts { @class_of(layout.slot_size) == class }

pub fn SizeClasses.new(max_group_pages: GroupLength) -> SizeClasses {
  claim result.max_group_pages == max_group_pages

  var layouts = List<Layout>(), by_steps = List<u8>()
  for steps in 0..most_classes + 1 {
    invariant steps == 0 or (layouts.size > 0 and by_steps[steps - 1] == layouts.size - 1)
    invariant every done, class in by_steps {
      class < layouts.size and layouts[class] == layout_at(done, max_group_pages)
    }

    invariant every class, layout in layouts {
      if steps_in(layout.slot_size) < steps {
        by_steps[steps_in(layout.slot_size)] == class
      } else {
        class == layouts.size - 1
      }
    }

    layout = layout_for(steps * size_step, max_group_pages)
    proof next_step(steps, max_group_pages)
    if layouts.last() != layout { layouts.push(layout) }
    by_steps.push(u8(layouts.size - 1))
  }

  SizeClasses { max_group_pages, layouts, by_steps }
}

pub fn SizeClasses.class_for(self, size: BlobSize) -> Size {
  claim result == @class_of(size) and result < @layouts.size
  claim @layouts[result] == layout_for(size, @max_group_pages)
  claim size <= @layouts[result].slot_size

  proof rounding_keeps_layout(size, @max_group_pages)
  @by_steps[size.ceil_div(size_step)]
}

pub spec fn SizeClasses.class_of(self, size: Int) -> Int { @by_steps.get(steps_in(size)) else 0 }

spec fn steps_in(size: Int) -> Int { (size + size_step - 1) / size_step }

spec fn layout_at(steps: Int, max_group_pages: GroupLength) -> Layout {
  opaque

  layout_for((steps * size_step).clamp(0, page_size), max_group_pages)
}

proof fn rounding_keeps_layout(size: BlobSize, max_group_pages: GroupLength) {
  claim layout_at(steps_in(size), max_group_pages) == layout_for(size, max_group_pages)
}

// A class goes on for as long as the sizes fit its slots.
proof fn next_step(steps: Int, max_group_pages: GroupLength) {
  spec this = layout_at(steps, max_group_pages)
  spec before = layout_at(steps - 1, max_group_pages)

  require 0 <= steps <= most_classes

  claim steps_in(this.slot_size) >= steps
  claim if steps_in(before.slot_size) >= steps { this == before }

  if steps > 0 and steps_in(before.slot_size) >= steps {
    layout.layout_is_shared((steps - 1) * size_step, steps * size_step, max_group_pages)
  }
}
