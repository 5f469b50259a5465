// The plan and what each district has said of it, for the organizers and the officers.
import server/backend { Now, User }
import ../share/consent { Consent }
import ../share/plan { Plan }
import ./access
import ./account
import ./districts
import ./history
import ./officers
import ./state { State }

pub data Officer { key id: Text, name: Text }

// `last_reason` is that of the district's latest objection, for those who may read it.
pub data DistrictStatus {
  key id: Text,
  name: districts.DistrictName,
  consent: Consent,
  officers: List<Officer>,
  last_reason: Text?,
  may_open: Bool,
  may_answer: Bool,
}

// The page works out the closures and the standings, with the same code as the server.
pub data Overview { race: Plan?, districts: List<DistrictStatus>, is_over: Bool, may_manage: Bool }

export query get(user: User, db: State, now: Now) -> Overview {
  access.check_may_see_course(db, user)
  Overview {
    race: db.race,
    districts: db.districts.all().map(row => status(db, user, row.key(), row.value().name)),
    is_over: db.is_over(now),
    may_manage: access.is_organizer(user),
  }
}

fn status(db: State, user: User, id: Str, name: districts.DistrictName) -> DistrictStatus {
  DistrictStatus {
    id,
    name,
    consent: db.consent_of(id),
    officers: officers.of_district(db, id)
      .map(it => Officer { id: it, name: account.name_of(db, it) }),
    last_reason: history.last_reason(db, user, id),
    may_open: access.may_open(db, user, id),
    may_answer: access.own_district(db, user) == id,
  }
}
