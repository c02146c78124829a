// How the tutor's sheet screen names a student. Only a namesake comes with an address.
import ../../src/board { Student }

// For a sentence, a menu or a button's label.
pub fn full_name(student: Student) -> Text {
  if student.is_removed { return "{student.name} (removed)" }
  if student.email is some(email) { "{student.name} <{email}>" } else { student.name }
}

// For a table's cell, where the address goes under the name.
pub view StudentName(student: Student) {
  <span class="name">{student.name}</span>
  if student.email is some(email) { <small class="muted email">{email}</small> }
}
