// When the search for cover ends. moves.tests has more on cover that's moved.
import server/scenarios { wait }
import ./bookings
import ./cover
import ./main { play }
import ./sample
import ./helpers/readings { cover_lines, open_request, to_cover }
import ./helpers/steps { acting, asks, books, coordinator_asks, does, moving, to_day }
import ./helpers/towns { Town, let_down, made_up_van, with_two_replacements }
import ./helpers/users { change_details, set_standing, signed_in, van_driver }

test "if the cover is canceled too, the search goes on unless it was the group that canceled"
    with scenarios {
  play(() => {
    (omar, abe) = (let_down(), van_driver("abe"))
    coordinator_asks(abe)
    does(abe, :accept)
    if each(true, false) {
      does(abe, :drop)
      expect to_cover().map(it => it.canceled_by) == ["abe"] and to_cover()[0].candidates.is_empty()
      wait(24h * 9)
    } else {
      omar.send(acting(open_request(abe), :withdraw))
    }

    expect to_cover().is_empty()
  })
}

test "the organizer's replacement counts though the coordinator has asked someone too"
    with scenarios {
  play(() => {
    omar = let_down()
    (abe, zoe) = (van_driver("abe"), van_driver("zoe", travel: 15))
    coordinator_asks(abe)
    books(omar, zoe, 9)
    does(abe, :decline)
    expect to_cover().is_empty()
  })
}

test "a job still needs cover while its organizer waits to have a new name approved"
    with scenarios {
  play(() => {
    (omar, admin) = (let_down(), signed_in("admin"))
    change_details(omar, "The Food Bank")
    expect to_cover().size == 1

    ask_abe = Server.cover.ask(to_cover()[0].id, van_driver("abe").van)
    expect admin.send(ask_abe) fails e and e.message.contains("Approve them first")
    set_standing(omar, :approved)
    admin.send(ask_abe)
  })
}

test "a suspension ends the search for cover, and a new approval doesn't restart it"
    with scenarios {
  play(() => {
    omar = let_down()
    set_standing(omar, :refused)
    set_standing(omar, :approved)
    expect to_cover().is_empty()
  })
}

test "removing the sample town leaves no job that only its people could cover" with scenarios {
  play(() => {
    (omar, admin) = (let_down(), signed_in("admin"))
    expect asks(omar, made_up_van(), 10)
    admin.send(acting(omar.send(Server.bookings.requested())[1], :accept))
    admin.send(Server.sample.remove())
    expect to_cover().map(it => it.canceled_by) == ["vera"]
  })
}

test "withdrawing cover that was accepted goes back to waiting for the other who was asked"
    with scenarios {
  play(() => {
    Town { ben, cy, omar, .. } = with_two_replacements()
    expect cover_lines().is_empty()
    omar.send(acting(open_request(ben), :withdraw))
    expect cover_lines() == ["waiting for cy"]
    does(cy, :decline)
    expect cover_lines() == ["offers dee, eve, ben"]
  })
}

test "withdrawing cover that was accepted and then moved leaves the search ended" with scenarios {
  play(() => {
    Town { ben, cy, omar, .. } = with_two_replacements()
    expect omar.send(moving(open_request(ben), to_day(20)))
    omar.send(acting(open_request(ben), :withdraw))
    expect cover_lines().is_empty()
    does(cy, :decline)
    expect cover_lines().is_empty()
  })
}

test "a spare whose move is unanswered has to accept before the cancellation is covered"
    with scenarios {
  play(() => {
    Town { ben, cy, omar, .. } = with_two_replacements()
    does(cy, :accept)
    expect omar.send(moving(open_request(cy), to_day(13, from: 10, to: 12)))
    does(ben, :drop)
    expect cover_lines() == ["waiting for cy"]
    expect omar.send(moving(open_request(cy), to_day(20))) fails e
      and e.message.contains("only once it's accepted")

    is_accepted = each(true, false)
    if is_accepted {
      does(cy, :accept)
      expect omar.send(moving(open_request(cy), to_day(20))) and cover_lines().is_empty()
    }

    does(cy, :decline)
    expect cover_lines() == if is_accepted { [] } else { ["offers dee, eve"] }
  })
}
