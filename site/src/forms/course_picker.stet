import ../office
import ../rules/records { CourseId }
import ../words
import ./picker { Choice, Picker }

pub view CoursePicker(edit courses: List<CourseId>, edit search: Text) {
  <Picker
    id="courses"
    label="Courses needed"
    no_match="No course has that name. Add it under Courses."
    choices={office.register.courses.map(it => Choice { id: it.id, name: it.name })}
    describe={it => it.name}
    name_of={id => words.course(office.register, id)}
    chosen={edit @courses}
    search={edit @search}
  />
}
