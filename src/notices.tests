import tasks
import server/scenarios { checkpoint, kill, set_peer, start, wait }
import ./helpers {
  enroll_first, enrolled, finish, invited, open_salon, report, seen_by, six_places, told,
}
import ./main { play }
import ./people
import ./reports
import ./roster
import ./trials

test "only the owners who can sign in are mailed, with a link and no coat's name" with scenarios {
  play(() => {
    (salon, _) = (open_salon(), invited("Olga", :owner))
    salon.owner.send(Server.people.set_disabled(invited("Pam", :owner).1, true))
    salon.owner.send(Server.people.invite("Quin", "quin@example.com", :owner))
    since = checkpoint()
    finish(enrolled(salon, "Ann"), :perfect(0), :perfect(0))
    salon.owner.send(Server.trials.end(salon.trial))
    expect told(since) == ["admin", "olga"]

    body = scenarios.last_as_reply(since.outgoing_calls("MAIL olga@example.com")).body
    expect body.lines().has("https://app.example/trials/{salon.trial}")
    expect since.places_reached("Glass") == [] and since.places_reached("Diamond") == []

    // Someone who becomes an owner later isn't told of it.
    _ = invited("Rae", :owner)
    expect told(since) == ["admin", "olga"]
  })
}

type Closing = finishes | leaves | is_withdrawn | runs_out_of_time

test "an ended trial's mail waits for its last open report, however that closes" with scenarios {
  play(() => {
    (salon, since) = (open_salon(), checkpoint())
    ann = enrolled(salon, "Ann")
    salon.owner.send(Server.trials.end(salon.trial))
    report(ann, :perfect(0), :perfect(0))
    expect told(since) == []

    match each(Closing.finishes, :leaves, :is_withdrawn, :runs_out_of_time) {
      :finishes => ann.phone.send(Server.reports.make_final(seen_by(ann)))
      :leaves => ann.phone.send(Server.reports.withdraw(seen_by(ann)))
      :is_withdrawn => salon.tia.send(Server.roster.withdraw(salon.trial, 1, is_warned: true))
      :runs_out_of_time => wait(24h * 22)
    }

    expect told(since) == ["admin"]
  })
}

test "when the last two clients finish at once, the owner is mailed once" with scenarios {
  set_time_limit(2m)
  play(() => {
    (salon, since) = (open_salon(six_places), checkpoint())
    clients = enroll_first(salon, 6)
    for client in clients[2..] { finish(client, :chipped(0), :chipped(0)) }
    for client in clients[..2] { report(client, :chipped(0), :chipped(0)) }
    both = clients[..2].map(client => Server.reports.make_final(seen_by(client)))
    simulate(only: [], () => {
      _ = tasks.map_index(2, i => clients[i].phone.send(both[i]))
      expect told(since) == ["admin"]
    })
  })
}

test "the mail outlasts a restart and a week with no relay, but not its reader's demotion"
    with scenarios {
  set_time_limit(2m)
  play(() => {
    (salon, (_, olga)) = (open_salon(), invited("Olga", :owner))
    finish(enrolled(salon, "Ann"), :perfect(0), :perfect(0))
    set_peer("smtp", :down)
    salon.owner.send(Server.trials.end(salon.trial))
    salon.owner.send(Server.people.set_role(olga, :technician))
    kill()
    start([])
    wait(24h * 7)

    since = checkpoint()
    set_peer("smtp", :ok)
    wait(1h)
    expect told(since) == ["admin"]
  })
}
