// The class that most scenes begin with. Tess is its tutor.
import server/scenarios { TestClient }
import ../share/course_details { CourseDetails }
import ./account { joined }
import ./courses
import ./enrolling

pub data Classroom { tutor: TestClient, id: Text }

// The term has ten problems, and a student needs six of them.
pub const analysis = CourseDetails { title: "Analysis I", pass_percent: 55, planned_problems: 10 }

pub fn Classroom.new(tutor_name: Str = "tess") -> Classroom {
  tutor = joined(tutor_name)
  id = tutor.send(Server.courses.start(analysis))
  Classroom { tutor, id }
}

pub fn Classroom.code(self) -> Text { @tutor.send(Server.enrolling.code(@id)) }

pub fn Classroom.enroll(self, name: Str) -> TestClient {
  student = joined(name)
  _ = student.send(Server.enrolling.join(@code()))
  student
}
