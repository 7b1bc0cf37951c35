// Runs generated invitations and changes of role on the real server and on a plain list, and
// compares who has an account and whose link works.
import tasks
import server/scenarios { TestClient, kill, start }
import ./helpers { accept, id_of, invited, link_from, signed_in }
import ./main { play }
import ./people
import ./roles { Role }

with scenarios

// Bo starts as an admin who has invited Di, and Mo as a moderator who has invited Ed.
type Person = bo | mo | di | ed

// The first admin makes each change that doesn't name a sender.
type Action =
  | invite(sender: Person, guest: Person, role: Role)
  | accept(Person)
  | withdraw(Person)
  | set_role(Person, Role)
  | set_disabled(Person, Bool)
  | crash

type Actions = List<Action> where it.size <= 10

// `sender` and `code` are none once the invitation has been accepted.
data Account { role: Role, is_disabled: Bool = false, sender: Person? = none, code: Text? = none }

data World { admin: TestClient, accounts: Map<Person, Account>, mailed_codes: List<Text> = [] }

fn World.invite(edit self, sender: Person, guest: Person, role: Role) {
  inviter = @accounts.get(sender) else return
  if inviter.is_disabled or inviter.sender is not none { return }
  code = link_from(signed_in(sender.name), guest.name, role) catch _ { return }
  @mailed_codes.push(code)
  @accounts[guest] = Account { role, sender, code }
}

fn World.end_invitations_from(edit self, sender: Person) {
  @accounts.retain((_, account) => account.sender != sender)
}

fn World.act(edit self, action: Action) {
  match action {
    :invite(sender, guest, role) => @invite(sender, guest, role)
    :accept(person) => if edit @accounts.get(person) is some(account) {
      accept(account.code.take() else return)
      account.sender = none
    }
    :withdraw(person) => if @accounts.get(person)?.sender is not none {
      @admin.send(Server.people.withdraw(id_of(@admin, person.name)))
      _ = @accounts.swap_remove(person)
    }
    :set_role(person, role) => if edit @accounts.get(person) is some(account) {
      @admin.send(Server.people.set_role(id_of(@admin, person.name), role))
      is_lower = Int(role) < Int(account.role)
      account.role = role
      if is_lower { @end_invitations_from(person) }
    }
    :set_disabled(person, is_disabled) => if edit @accounts.get(person) is some(account) {
      @admin.send(Server.people.set_disabled(id_of(@admin, person.name), is_disabled))
      account.is_disabled = is_disabled
      if is_disabled {
        account.code = none
        @end_invitations_from(person)
      }
    }
    :crash => {
      kill()
      start([])
    }
  }
}

fn World.check_people(self) {
  everyone = @admin.send(Server.people.list())
  for person in Person.all {
    listed = everyone.first_where(it => it.email == "{person.name}@example.com")
    expect listed.map(it => (person, it.role, it.is_disabled, it.is_invited))
      == @accounts.get(person).map(it => (person, it.role, it.is_disabled, it.sender is not none))
  }
}

test "an invitation lasts just until its last sender is disabled or demoted" (actions: Actions) {
  set_time_limit(3m)
  play(() => {
    var world = World { admin: signed_in("admin"), accounts: Map() }
    for (sender, role, guest, offered) in [
      (Person.bo, Role.admin, Person.di, Role.admin),
      (Person.mo, Role.moderator, Person.ed, Role.shopper),
    ] {
      _ = invited(sender.name, role)
      world.accounts[sender] = Account { role }
      world.invite(sender, guest, offered)
    }

    expect world.mailed_codes.size == 2
    for action in actions {
      world.act(action)
      world.check_people()
    }

    for code in world.mailed_codes {
      works = {
        accept(code)
        true
      } catch _ {
        false
      }

      expect works == world.accounts.any((_, account) => account.code == code)
    }
  })
}

test "an invitation that's sent at once with its sender's removal doesn't outlast them" {
  play(() => {
    simulate(only: [], () => {
      (admin, (bo, bo_id)) = (signed_in("admin"), invited("bo", :admin))
      removing =
        each(Server.people.set_disabled(bo_id, true), Server.people.set_role(bo_id, :moderator))
      inviting = Server.people.invite("spare", "spare@example.com", :admin)
      _ = tasks.map_index(2, i => if i == 0 {
        bo.post_call(inviting)
      } else {
        admin.post_call(removing)
      })

      expect admin.send(Server.people.list()).map(it => it.name) == ["Admin", "bo"]
    })
  })
}
