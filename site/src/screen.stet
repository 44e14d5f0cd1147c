const wide_query = "(width >= 64rem)"

// Whether there's room for the lists on either side of the facade.
pub var is_wide = Window.matches_media(wide_query)

task follow_width {
  loop {
    await Window.wait_for(["resize"])
    @is_wide = Window.matches_media(wide_query)
  }
}
