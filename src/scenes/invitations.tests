// Nobody gets an account without an invitation that still stands. This plays generated steps on the
// server and on a plain model, which follows NOTES.md.
import tasks
import server/scenarios { anonymous, kill, start }
import ../account
import ../helpers/accounts { accept, code_from, id_of, invited, signed_in }
import ../main { play }
import ../people
import ../reset
import ../roles { Role }

with scenarios

type Sender = ida | tom
type Guest = jo | lu

// The first admin makes the changes to the senders.
type Step =
  | invite(Sender, Guest, Role)
  | follow_link(Guest)
  | set_guest_role(Sender, Guest, Role)
  | set_role(Sender, Role)
  | set_disabled(Sender, Bool)
  | crash

type Steps = List<Step> where it.size <= 16

data Account { id: Text, role: Role = :admin, is_disabled: Bool = false }
type Place = outside | invited(by: Sender, role: Role, code: Text) | inside(Role)

fn may_invite(sender: Account, place: Place, role: Role) -> Bool {
  if sender.is_disabled or sender.role is :apprentice { return false }
  match place {
    :outside => sender.role is :admin or role is :apprentice
    :invited(_, earlier, _) => sender.role is :admin or (role is :apprentice and earlier == role)
    :inside(_) => false
  }
}

fn play_steps(steps: [Step]) {
  play(() => {
    admin = signed_in("admin")
    var clients = Sender.all.map(it => invited(it.name, :admin))
    var senders = Sender.all.map(it => Account { id: id_of(admin, it.name) })
    var places = Guest.all.map(_ => Place.outside), codes = List<Text>()

    for step in steps {
      var lost_trust: Sender? = none
      match step {
        :invite(sender, guest, role) => {
          client = clients[Int(sender)]
          if may_invite(senders[Int(sender)], places[Int(guest)], role) {
            code = code_from(client, guest.name, role)
            codes.push(code)
            places[Int(guest)] = :invited(sender, role, code)
          } else {
            inviting = Server.people.invite(guest.name, "{guest.name}@example.com", role)
            expect client.send(inviting) fails _
          }
        }
        :follow_link(guest) => if places[Int(guest)] is :invited(_, role, code) {
          accept(code)
          places[Int(guest)] = :inside(role)
        }
        :set_guest_role(sender, guest, role) => if places[Int(guest)] is :invited(by, was, code) {
          setting = Server.people.set_role(id_of(admin, guest.name), role)
          if senders[Int(sender)].role is :admin and not senders[Int(sender)].is_disabled {
            clients[Int(sender)].send(setting)
            places[Int(guest)] =
              :invited(if Int(role) > Int(was) { sender } else { by }, role, code)
          } else {
            expect clients[Int(sender)].send(setting) fails _
          }
        }
        :set_role(sender, role) => if role != senders[Int(sender)].role {
          edit account = senders[Int(sender)]
          admin.send(Server.people.set_role(account.id, role))
          if Int(role) < Int(account.role) { lost_trust = sender }
          account.role = role
        }
        :set_disabled(sender, is_disabled) => {
          edit account = senders[Int(sender)]
          admin.send(Server.people.set_disabled(account.id, is_disabled))
          account.is_disabled = is_disabled
          if is_disabled {
            lost_trust = sender
          } else {
            clients[Int(sender)] = signed_in(sender.name)
          }
        }
        :crash => {
          kill()
          start([])
        }
      }

      for edit place in places {
        if place is :invited(sender, _, _) and lost_trust == sender { place = :outside }
      }

      listed = admin.send(Server.people.list())
      for guest in Guest.all {
        expected: (Role, Bool)? = match places[Int(guest)] {
          :outside => none
          :invited(_, role, _) => (role, true)
          :inside(role) => (role, false)
        }

        expect listed.first_where(it => it.name == guest.name).map(it => (it.role, it.is_invited))
          == expected
      }
    }

    for code in codes {
      if places.any(place => place is :invited(_, _, standing) and standing == code) {
        accept(code)
      } else {
        expect accept(code) fails _
      }
    }
  })
}

test "an invitation stands until it's used or replaced, or its sender loses trust" (steps: Steps) {
  set_time_limit(5m)
  play_steps(steps)
}

test "it goes by the last sender, through every change to either of two" {
  set_time_limit(5m)
  (sender, role) =
    (each(Sender.ida, Sender.tom), each(Role.apprentice, Role.instructor, Role.admin))
  change: Step = if each(true, false) {
    :set_role(sender, role)
  } else {
    :set_disabled(sender, role is :admin)
  }

  play_steps([
    :set_role(:tom, :instructor),
    :invite(:tom, :jo, :apprentice),
    :invite(:ida, :jo, :admin),
    :invite(:ida, :jo, :admin),
    :invite(:ida, :lu, :apprentice),
    :invite(:tom, :lu, :apprentice),
    change,
    :set_disabled(sender, false),
    :set_role(sender, :admin),
  ])
}

test "raising an invitee's role makes someone the sender, and keeping or lowering it doesn't" {
  set_time_limit(2m)
  play_steps([
    :invite(:tom, :jo, :instructor),
    :set_guest_role(:ida, :jo, each(Role.apprentice, Role.instructor, Role.admin)),
    :crash,
    :set_disabled(each(Sender.ida, Sender.tom), true),
  ])
}

test "the link of someone whom Max invited and Ida made an admin rests on Ida alone" {
  play(() => {
    (admin, max, ida) = (signed_in("admin"), invited("max", :admin), invited("ida", :admin))
    code = code_from(max, "jo", :apprentice)
    ida.send(Server.people.set_role(id_of(ida, "jo"), :admin))
    if each(true, false) {
      admin.send(Server.people.set_disabled(id_of(admin, "ida"), true))
      expect accept(code) fails e and e.message == "This link has been used or has expired."
      expect admin.send(Server.people.list()).map(it => it.name) == ["Admin", "max", "ida"]
    } else {
      admin.send(Server.people.set_disabled(id_of(admin, "max"), true))
      accept(code)
      expect signed_in("jo").send(Server.account.is_admin())
    }
  })
}

test "an invitation that races with its sender's removal doesn't outlast it" {
  play(() => {
    is_demoted = each(true, false)
    simulate(only: [], () => {
      (admin, ida) = (signed_in("admin"), invited("ida", :admin))
      ida_id = id_of(admin, "ida")
      replies = tasks.map_index(2, i => {
        if i == 0 {
          return ida.post_call(Server.people.invite("jo", "jo@example.com", :admin))
        }

        if is_demoted {
          return admin.post_call(Server.people.set_role(ida_id, :instructor))
        }

        admin.post_call(Server.people.set_disabled(ida_id, true))
      })

      expect replies[1].status() == 200
      expect admin.send(Server.people.list()).map(it => it.name) == ["Admin", "ida"]
    })
  })
}

test "a link that's followed as its sender is disabled gives a whole account or none" {
  play(() => {
    simulate(only: [], () => {
      (admin, ida) = (signed_in("admin"), invited("ida", :admin))
      ida_id = id_of(admin, "ida")
      code = code_from(ida, "jo", :admin)
      replies = tasks.map_index(2, i => {
        if i == 0 {
          return anonymous().post_call(Server.reset.set_password(code, "a-password"))
        }

        admin.post_call(Server.people.set_disabled(ida_id, true))
      })

      expect replies[1].status() == 200
      others = admin.send(Server.people.list())[2..].map(it => (it.name, it.is_invited))
      expect others == if replies[0].status() == 200 { [("jo", false)] } else { [] }
    })
  })
}
