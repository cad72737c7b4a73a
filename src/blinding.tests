// blinding.stet proves what the functions return. These tests look at what really leaves the
// server.
import server/scenarios { Checkpoint, checkpoint, wait }
import ../share/coats { Assignment }
import ./helpers { open_salon_alone }
import ./main { play }
import ./roster

// Enrolls right-handers who are all called Ann, two to a trial, until each coat has won a toss.
// Returns their addresses.
fn enroll_twins() -> List<Text> {
  var addresses = List<Text>(), seen = Set<(Turn, Assignment)>()
  while seen.size < 4 {
    salon = open_salon_alone()
    for _ in 0..2 {
      address: Text = "ann{addresses.size}@example.com"
      turn = salon.owner.send(salon.enrolling_newcomer("Ann", address))
      card = salon.owner.send(Server.roster.card(salon.trial, turn))
      seen.add((turn, card.participant.coats))
      addresses.push(address)
    }
  }

  addresses
}

// Every line of every mail, without the address, the seconds and what's drawn at random.
fn mail_to(address: Str, since: Checkpoint) -> List<Text> {
  since.outgoing_calls("MAIL {address}")
    .flat_map(call => call.text.lines().map(line => Text(line)))
    .filter(line => not line.starts_with("Message-ID:"))
    .map(line => {
      if line.starts_with("Date:") { return Text(line.cut_last(':').0) }
      if line.contains("/reset#") { return Text(line.cut('#').0) }
      line.replace(address, "")
    })
}

test "a client's mail says the same, at the same times, whatever the toss and their turn"
    with scenarios {
  set_time_limit(2m)
  play(() => {
    since = checkpoint()
    addresses = enroll_twins()
    wait(24h * 25)

    first = mail_to(addresses[0], since)

    // an invitation, and six reminders that each come with a new one
    expect first.count(line => line.starts_with("Subject:")) == 13
    for address in addresses { expect mail_to(address, since) == first }
  })
}

test "no coat's name reaches the log or any mail" with scenarios {
  set_time_limit(2m)
  play(() => {
    since = checkpoint()
    _ = enroll_twins()
    wait(24h * 25)
    expect since.places_reached("Glass") == [] and since.places_reached("Diamond") == []
  })
}
