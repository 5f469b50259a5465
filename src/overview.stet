// The plan and what each district has said of it, for the organizers and the officers.
import server/backend { Now, User }
import ../share/consent { Consent }
import ../share/plan { Plan }
import ./access
import ./account
import ./districts
import ./history
import ./officers
import ./roles { Role }
import ./state { State }

pub data Officer { key id: Text, name: Text }

// `last_reason` is that of the district's latest objection, for those who may read it.
pub data DistrictStatus {
  key id: Text,
  name: districts.DistrictName,
  consent: Consent,
  officers: List<Officer>,
  last_reason: Text?,
  may_open: Bool,
  may_answer: Bool,
}

// The page works out the closures and the standings, with the same code as the server.
pub data Overview { race: Plan?, districts: List<DistrictStatus>, is_over: Bool, may_manage: Bool }

export query get(user: User, db: State, now: Now) -> Overview {
  claim succeeds == (user.role >= Role.organizer.rank() or db.posts.row(user.id) is not none)

  // The page is given the saved plan, and every district with its saved consent.
  claim if succeeds {
    result.race == db.race
      and result.is_over == db.is_over(now)
      and result.districts.map(it => copy it.id) == db.districts.entries().map(it => copy it.0)
      and every it in result.districts {
        db.districts.row(it.id)?.name == it.name and it.consent == db.consent_of(it.id)
      }
  }

  access.check_may_see_course(db, user)
  Overview {
    race: db.race,
    districts: db.districts.all()
      .to_list()
      .map(((id, district)) => status(db, user, id, district.name)),
    is_over: db.is_over(now),
    may_manage: access.is_organizer(user),
  }
}

pub fn status(db: State, user: User, id: Str, name: districts.DistrictName) -> DistrictStatus {
  DistrictStatus {
    id,
    name,
    consent: db.consent_of(id),
    officers: officers.of_district(db, id)
      .map(it => Officer { id: it, name: account.name_of(db, it) }),
    last_reason: history.last_reason(db, user, id),
    may_open: access.may_open(db, user, id),
    may_answer: access.own_district(db, user) == id,
  }
}
