// A phone gets a rounder track and a narrower chart. The style sheets switch at the same width.
import ./track/course

const phone = "(max-width: 760px)"

pub var is_phone = Window.matches_media(phone)
pub live course = if @is_phone { course.compact } else { course.wide }

task follow_window {
  loop {
    await Window.wait_for(["resize"])
    @is_phone = Window.matches_media(phone)
  }
}
