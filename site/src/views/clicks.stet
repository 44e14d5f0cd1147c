// A press often puts something else under the pointer: the next prompt, the next adjustment, or the
// button that reverses it. The second click of a double would act on that unseen, so it's ignored.
pub fn is_first_click(event: PointerEvent) -> Bool { event.click_count < 2 }
