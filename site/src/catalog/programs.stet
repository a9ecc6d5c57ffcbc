// A program is one subject at one college.
import ./colleges { College, Kind }

// `ease` says how much later than computer science a subject closes, in no particular unit.
pub table Subject  | label: Str                  | ease: Int {
  computer_science | "Computer Science"          | 0
  data_science     | "AI and Data Science"       | 3
  mathematics      | "Mathematics and Computing" | 6
  electronics      | "Electronics"               | 13
  electrical       | "Electrical"                | 24
  aerospace        | "Aerospace"                 | 33
  mechanical       | "Mechanical"                | 42
  chemical         | "Chemical"                  | 55
  civil            | "Civil"                     | 70
  biotechnology    | "Biotechnology"             | 82
  metallurgy       | "Metallurgy"                | 90
  architecture     | "Architecture"              | 0
  planning         | "Urban Planning"            | 20
}

pub data Program { college: College, subject: Subject }

pub fn Program.id(self) -> Text { "{@college.name}-{@subject.name}" }

pub fn Program.label(self) -> Text { "{@subject.label} at {@college.label()}" }

// Every college of the kind teaches these.
table core_subjects(kind: Kind) -> List<Subject> {
  :premier            => [:computer_science, :electrical, :mechanical, :civil]
  :regional or :state => [:computer_science, :electronics, :mechanical, :civil]
  :computing          => [:computer_science, :data_science, :electronics]
  :private            => [:computer_science, :data_science, :electronics, :mechanical]
  :architecture       => [:architecture, :planning]
}

// Each college of the kind teaches every other one of these.
table extra_subjects(kind: Kind) -> List<Subject> {
  :premier      => [:mathematics, :data_science, :aerospace, :chemical, :metallurgy, :biotechnology]
  :regional     => [:electrical, :data_science, :chemical, :metallurgy]
  :state        => [:electrical, :chemical]
  :computing    => [:mathematics]
  :private      => [:biotechnology, :aerospace]
  :architecture => []
}

pub fn all() -> List<Program> {
  var found = List<Program>()
  for college in College.all {
    for subject in core_subjects(college.kind) { found.push(Program { college, subject }) }
    for at, subject in extra_subjects(college.kind) {
      if (at + Int(college)) % 2 == 0 { found.push(Program { college, subject }) }
    }
  }

  found
}

test "no two programs share an id or a label" {
  expect Set.of(all().map(program => program.id())).size == all().size
  expect Set.of(all().map(program => program.label())).size == all().size
}

test "every subject is taught somewhere" {
  expect Subject.all.all(subject => all().any(program => program.subject == subject))
}
