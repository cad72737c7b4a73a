// What a client is told about their own report. It speaks of hands, and never of coats.
import ../../share/wear { Hand, Report }

// How the report counts, if it's final as it stands.
pub fn result_text(report: Report) -> Text {
  match report.outcome() {
    :won(hand) => "Your {hand.name} hand outlasted your {hand.other().name}."
    :same_day => "Both hands chipped on the same day, so it's a tie."
    :no_chips => "Neither hand chipped, so there's no winner."
    :unconfirmed =>
      "Neither hand was confirmed intact after the other chipped, so there's no winner."
  }
}

// What a client should know before they make this report final.
pub fn before_finishing(report: Report, last_day: Int) -> Text {
  detail = "{result_text(report)} You won't be able to change your report afterward."
  if not report.is_cut_short(last_day) { return detail }
  "{detail} It would help us more if you reported each hand up to its first chip, or up to day {last_day}."
}

pub fn next_step(report: Report, today: Int, last_day: Int) -> Text {
  if report.is_settled(last_day) { return "{result_text(report)} You're ready to finish." }
  if report.outcome() is :won(_) {
    return "{result_text(report)} You can finish now, or keep going to see how long it lasts."
  }

  for hand in Hand.all {
    if report.of(hand.other()) is :chipped(day) { return after_chip(hand, day, today, last_day) }
  }

  if today == last_day { return "Tell us how each hand did, and then you can finish." }
  "Check in every few days, and as soon as a nail chips. You'll see which coat is which when you finish."
}

fn after_chip(intact: Hand, chip_day: Int, today: Int, last_day: Int) -> Text {
  if chip_day == last_day {
    return "Tell us how your {intact.name} hand did, and then you can finish."
  }

  when = if today > chip_day { "How is it doing?" } else { "Check it again tomorrow." }
  "Your {intact.name} hand only wins if you confirm that it's intact after day {chip_day}. {when}"
}
