import server/scenarios { anonymous }
import ./main { play_without_addresses }
import ./people
import ./reset
import ./scenes { address_of, signed_in }
import ./visits

test "with a relay but no addresses, only what needs mail is refused" with scenarios {
  play_without_addresses(() => {
    manager = signed_in("manager")
    _ = manager.send(Server.visits.record(:repair))
    expect manager.send(Server.visits.today()).size == 1

    cant_send = "This site can't send email yet."
    expect manager.send(Server.people.invite("C", address_of("C"), :clerk)) fails e
      and e.message == cant_send
    expect manager.send(Server.people.list()).map(person => person.name) == ["Manager"]
    expect anonymous().send(Server.reset.send_link(address_of("manager"))) fails e
      and e.message == cant_send
  })
}
