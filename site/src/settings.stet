// What the browser keeps besides the matches: two switches, and the rehearsals that were passed.
import storage
import ./lessons { Lesson }

live sound_slot = storage.slot("sound", true)
live warnings_slot = storage.slot("warnings", true)
live passed_slot = storage.slot("passed", List<Lesson>())

pub live has_sound = @sound_slot.value
pub live has_warnings = @warnings_slot.value
pub live passed_lessons = @passed_slot.value

pub fn toggle_sound() { @sound_slot.set(not @has_sound) }
pub fn toggle_warnings() { @warnings_slot.set(not @has_warnings) }

pub fn keep_pass(lesson: Lesson) {
  @passed_slot.change(it => if not it.has(lesson) { it.push(lesson) })
}
