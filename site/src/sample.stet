// A made-up firm to explore. Its days are counted from today, so it always has trainees who are
// nearly there, approvals that are about to end and bookings at risk.
import ./rules/days { Day }
import ./rules/records {
  Certificate, CertificateId, Course, CourseId, Installer, InstallerId, Job, JobId, Model, ModelId,
  Register, Route,
}

table Person | full_name: Str    | team: Str {
  maya       | "Maya Okafor"     | "North"
  tom        | "Tom Brennan"     | "South"
  priya      | "Priya Nair"      | "North"
  callum     | "Callum Reid"     | "North"
  sofia      | "Sofia Marchetti" | "South"
  dev        | "Dev Patel"       | "South"
  hannah     | "Hannah Lowe"     | "North"
  gareth     | "Gareth Pugh"     | "South"
  zara       | "Zara Ahmed"      | "North"
  owen       | "Owen Fletcher"   | "North"
  len        | "Len Whitaker"    | "South"
}

table Subject | title: Str                   | is_hands_on: Bool {
  wiring      | "Wiring Regulations"         | false
  charging    | "EV Charging Level 3"        | false
  three_phase | "Three-phase Supplies"       | false
  solar       | "Solar Integration"          | false
  battery     | "Battery Safety"             | false
  testing     | "Inspection and Testing"     | false
  wren        | "Wren Factory Assessment"    | true
  kestrel     | "Kestrel Factory Assessment" | true
  heron       | "Heron Factory Assessment"   | true
  osprey      | "Osprey Factory Assessment"  | true
}

table Charger | title: Str    | description: Str            | practice_days: Int {
  wren        | "Wren 7"      | "7 kW, single-phase"        | 180
  kestrel     | "Kestrel 22"  | "22 kW, three-phase"        | 120
  heron       | "Heron Solar" | "7 kW, with solar diverter" | 150
  osprey      | "Osprey V2H"  | "11 kW, vehicle to home"    | 90
}

type Firm { today: Day, register: Register }

pub fn firm(today: Day) -> Register {
  register = Register {
    courses: Subject.all.map(it => Course {
      id: CourseId(Int(it)),
      name: it.title,
      is_hands_on: it.is_hands_on,
    }),
    models: [
      model(:wren, :charging, 3, assessment: :wren),
      model(:kestrel, :three_phase, 3, assessment: :kestrel),
      model(:heron, :solar, 2, assessment: :heron),
      model(:osprey, :battery, 3, assessment: :osprey),
    ],
    installers: Person.all.map(it => Installer { id: it.id(), name: it.full_name, team: it.team }),
    jobs: [],
  }

  var sample = Firm { today, register }
  sample.add_certificates()
  sample.add_wren_jobs()
  sample.add_other_jobs()
  sample.add_bookings()
  sample.number_jobs()
  take sample.register
}

fn Person.id(self) -> InstallerId { InstallerId(Int(self) + 1) }

fn Charger.id(self) -> ModelId { ModelId(Int(self) + 1) }

fn model(charger: Charger, course: Subject, supervised_jobs: Int, assessment: Subject) -> Model {
  Model {
    id: charger.id(),
    name: charger.title,
    description: charger.description,
    practice_days: charger.practice_days,
    routes: [
      Route { id: 1, name: "On the job", courses: ids([:wiring, course]), supervised_jobs },
      Route {
        id: 2,
        name: "Factory assessed",
        courses: ids([:wiring, course, :testing, assessment]),
        supervised_jobs: 0,
      },
    ],
  }
}

fn ids(subjects: [Subject]) -> List<CourseId> { subjects.map(it => CourseId(Int(it))) }

fn Firm.add_certificates(edit self) {
  for person in Person.all {
    expires = match person {
      :dev => 18
      :len => -25
      else => 200 + 31 * Int(person)
    }

    @pass([person], :wiring, expires - 1095, expires)
    if person != :owen { @pass([person], :charging, -620 + 9 * Int(person)) }
  }

  @pass([:maya, :tom], :testing, -600)
  @pass([:maya, :tom], :wren, -520)
  @pass([:maya, :priya, :gareth], :three_phase, -490)
  @pass([:callum], :three_phase, -90)
  @pass([:maya], :kestrel, -470)
  @pass([:tom, :sofia, :dev], :solar, -410)
  @pass([:hannah], :solar, -60)
  @pass([:tom], :heron, -400)
  @pass([:maya, :priya], :battery, -210)
  @pass([:maya], :osprey, -200, 530)
}

// Maya trained Priya, who trained Callum, who trained Hannah.
fn Firm.add_wren_jobs(edit self) {
  @fit(:wren, [:maya], [-505, -350, -262, -171, -88, -15])
  @fit(:wren, [:tom], [-498, -300, -214, -120, -41])
  @fit(:wren, [:priya], [-480, -466, -451], under: :maya)
  @fit(:wren, [:priya], [-430, -285, -190, -102, -9])
  @fit(:wren, [:callum], [-390, -372, -358], under: :priya)
  @fit(:wren, [:callum], [-331, -160, -95, -30])
  @fit(:wren, [:hannah], [-250, -236, -221], under: :callum)
  @fit(:wren, [:hannah], [-197, -140, -77, -6])
  @fit(:wren, [:sofia, :gareth], [-473, -458, -440], under: :tom)
  @fit(:wren, [:sofia], [-402, -205, -126, -52])
  @fit(:wren, [:gareth], [-380, -270, -180, -110, -21])
  @fit(:wren, [:len], [-424, -410, -397], under: :tom)
  @fit(:wren, [:len], [-310, -228, -133, -48])
  @fit(:wren, [:dev], [-322, -306, -291], under: :sofia)
  @fit(:wren, [:dev], [-243, -150, -83, -12])
  @fit(:wren, [:zara, :owen], [-66], under: :hannah)
  @fit(:wren, [:zara], [-45], under: :priya)

  // Two trainees signed for each other, and neither job counts.
  @fit(:wren, [:zara], [-33], under: :owen)
  @fit(:wren, [:owen], [-19], under: :zara)
}

fn Firm.add_other_jobs(edit self) {
  @fit(:kestrel, [:maya], [-455, -225, -130, -36])
  @fit(:kestrel, [:gareth], [-420, -405, -386], under: :maya)
  @fit(:kestrel, [:gareth], [-340, -255, -166])
  @fit(:kestrel, [:priya], [-328, -312, -296], under: :maya)
  @fit(:kestrel, [:priya], [-232, -145])
  @fit(:kestrel, [:callum], [-58, -27], under: :priya)

  @fit(:heron, [:tom], [-376, -175, -92])
  @fit(:heron, [:sofia], [-345, -326], under: :tom)
  @fit(:heron, [:sofia], [-240, -138])
  @fit(:heron, [:dev], [-272, -258], under: :tom)
  @fit(:heron, [:dev], [-163, -55])
  @fit(:heron, [:hannah], [-24], under: :tom)

  @fit(:osprey, [:maya], [-184, -115])
  @fit(:osprey, [:priya], [-39], under: :maya)
}

fn Firm.add_bookings(edit self) {
  @fit(:wren, [:hannah], [1, 15])
  @fit(:wren, [:sofia], [2])
  @fit(:wren, [:dev], [3, 25])
  @fit(:wren, [:zara, :owen], [8], under: :callum)
  @fit(:kestrel, [:callum], [4], under: :priya)
  @fit(:kestrel, [:callum], [11])
  @fit(:kestrel, [:gareth], [6])
  @fit(:heron, [:tom], [9])
  @fit(:heron, [:sofia], [20])
  @fit(:osprey, [:priya], [13], under: :maya)
}

fn Firm.pass(edit self, people: [Person], subject: Subject, issued: Int, expires: Int? = none) {
  for person in people {
    certificate = Certificate {
      id: CertificateId(Int(subject)),
      course: CourseId(Int(subject)),
      issued: @today.plus(issued),
      expires: expires.map(it => @today.plus(it)),
      reference: "C-{4100 + 137 * Int(person) + 11 * Int(subject)}",
    }

    @register.installers[Int(person)].certificates.push(certificate)
  }
}

// Adds a job on each of the days. Those before today are done.
fn Firm.fit(edit self, charger: Charger, fitters: [Person], days: [Int], under: Person? = none) {
  for offset in days {
    @register.jobs.push(Job {
      id: 0,
      number: "?",
      day: @today.plus(offset),
      model: charger.id(),
      fitters: fitters.map(it => it.id()),
      supervisor: under?.id(),
      is_done: offset < 0,
    })
  }
}

const streets = [
  "Alder Close", "Mill Lane", "Foundry Road", "Orchard Way", "Canal Side", "Beacon Hill",
  "Station Road", "Larch Avenue", "Weavers Row", "Priory Gardens", "Quarry Bank",
]

fn Firm.number_jobs(edit self) {
  @register.jobs.sort_by(job => job.day)
  for at, edit job in @register.jobs {
    job.id = JobId(at + 1)
    job.number = "J-{1001 + at}"
    job.site = "{1 + at * 37 % 83} {streets[at % streets.size]}"
  }
}
