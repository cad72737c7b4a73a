import server/scenarios
import ./enrolling { Salon, enrolled, open_salon }
import ./main { play }
import ./trials { new_trial }

pub fn participants(salon: Salon) -> List<Participant> {
  salon.tia.send(Server.roster.of_trial(salon.trial)).participants
}

test "the coat on the dominant hand alternates, whichever hand that is" with scenarios {
  play(() => {
    salon = open_salon()
    _ = enrolled(salon, "Ann", :right)
    _ = enrolled(salon, "Bo", :left)

    // Another trial's client doesn't take a turn in this one.
    _ = enrolled(Salon { ..salon, trial: new_trial(salon.owner) }, "Ed", :right)
    _ = enrolled(salon, "Cy", :left)
    _ = enrolled(salon, "Di", :right)

    [ann, bo, cy, di] = participants(salon) else panic("four were enrolled")
    (first, second) = (ann.coats.right, ann.coats.left)
    expect [bo.coats.left, cy.coats.left, di.coats.right] == [second, first, second]
    expect salon.tia.send(Server.roster.card(salon.trial, 3)).participant == cy
  })
}

test "either coat can win the toss" with scenarios {
  play(() => {
    first_salon = open_salon()
    var tosses = Set<Coat>()
    for i in 0..40 {
      salon = Salon { ..first_salon, trial: new_trial(first_salon.owner) }
      _ = enrolled(salon, "client{i}")
      tosses.add(participants(salon)[0].coats.right)
      if tosses.size == 2 { break }
    }

    expect tosses.size == 2
  })
}

test "a client can't read the roster, or their own card" with scenarios {
  play(() => {
    salon = open_salon()
    ann = enrolled(salon, "Ann")
    expect ann.phone.send(Server.roster.of_trial(salon.trial)) fails e and e.kind is :forbidden
    expect ann.phone.send(Server.roster.card(salon.trial, 1)) fails e and e.kind is :forbidden
  })
}
