// One client's part in one trial, as it's saved.
import server/store
import ../share/coats { Turn }
import ../share/wear { Hand, Report }

pub type Stage = open | final | withdrawn

// The coats aren't here. They follow from the turn, the dominant hand and the trial's secret toss.
pub data Enrollment {
  client_id: Text,
  technician_id: Text,
  dominant: Hand,
  enrolled_at: Moment,
  deadline: Moment,
  report: Report = Report {},
  stage: Stage = :open,
}

// Whether it belongs in the trial's results, now or once it's final.
pub fn Enrollment.counts(self) -> Bool { @stage is not :withdrawn }

pub fn Enrollment.was_cut_short(self, last_day: Int) -> Bool {
  @stage is :final and @report.is_cut_short(last_day)
}

// A job then makes the report final, but that can run late, so test this as well as the stage.
pub fn Enrollment.is_past_deadline(self, now: Moment) -> Bool { now >= @deadline }

// The trial's id, and the client's turn in it.
pub type EnrollmentKey = (Text, Turn)

pub data EnrollmentIndexes {
  client: store.Index<Text>,
  deadline: store.Due,
  wearer: store.Index<Text>,               // A client wears one pair of coats at a time.
  participant: store.Index<(Text, Text)>,  // A client counts once in a trial.
}

pub EnrollmentIndexes is store.Indexes<EnrollmentKey, Enrollment> {
  fn add_keys(edit self, key: EnrollmentKey, enrollment: Enrollment) {
    @client.add(enrollment.client_id)
    if enrollment.stage is :open {
      @wearer.add_unique(enrollment.client_id)
      @deadline.add(enrollment.deadline)
    }

    if enrollment.stage is not :withdrawn { @participant.add_unique((key.0, enrollment.client_id)) }
  }
}
