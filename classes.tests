test "two sizes are in the same class just if they have the same layout" {
  max_group_pages = each(1..9)
  classes = SizeClasses.new(max_group_pages)
  expect Set.of(classes.layouts).size == classes.layouts.size
  for size in 0..=page_size {
    expect classes.layouts[classes.class_for(size)] == layout_for(size, max_group_pages)
  }
}
