// The forms that tests go through one by one, each on a record of the sample.
import test_tabs { BrowserTab, open_tab, role }
import ../page_steps { limit_field }

// Where each form is, and how it opens. The route is the model's, and the certificate is the
// installer's.
pub table Form | address: Str    | button: Str {
  course       | "/courses"      | "Edit Battery Safety"
  model        | "/models/1"     | "Edit details"
  limit        | "/models/1"     | "Change from a date: practice limit"
  route        | "/models/1"     | "Edit On the job"
  revision     | "/models/1"     | "Change from a date: On the job"
  installer    | "/installers/6" | "Edit details"
  certificate  | "/installers/6" | "Correct Wiring Regulations"
  job          | "/jobs"         | "Edit J-1107"
  visit        | "/jobs"         | "Edit J-1107"
}

pub type Kind = words | picker | number | date

// Every field that can be typed in, with a good entry for it if the form needs one to show a
// preview or its other fields.
pub table fields(form: Form) -> List<(Text, Kind, Text)> {
  :course      => [("Name", :words, "Batteries")]
  :model       => [("Name", :words, "Kite"), ("Description", :words, ""), (limit_field, :number, "")]
  :limit       => [("From", :date, "2027-05-01"), (limit_field, :number, "")]
  :route       => [("Name", :words, ""), ("Supervised jobs", :number, ""), ("Courses needed", :picker, ""), ("First day", :date, ""), ("Last day", :date, "2027-04-01"), ("Kept through", :date, "2027-06-01")]
  :revision    => [("From", :date, "2027-04-01"), ("Supervised jobs", :number, ""), ("Courses needed", :picker, ""), ("Kept through", :date, "2027-06-01")]
  :installer   => [("Name", :words, ""), ("Team or depot", :words, "East"), ("Last day", :date, "")]
  :certificate => [("Certificate number", :words, "C-1"), ("Issued", :date, ""), ("Valid until", :date, "")]
  :job         => [("Job number", :words, ""), ("Date", :date, ""), ("Site", :words, "1 Quay"), ("Fitters", :picker, "")]
  :visit       => [("Date", :date, "2027-03-30"), ("Fitters", :picker, "")]
}

pub fn open_form(form: Form) -> BrowserTab {
  tab = open_tab(form.address)
  if form == :certificate { tab.click(role(:tab, "Certificates")) }
  tab.click(form.button)
  if form == :visit { tab.click("Add a return visit") }
  tab
}
