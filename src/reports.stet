// What happened on a past night. Like a real exchange's looking glass, this is open to every
// player.
import error
import json { Json }
import server/http { Request, SignedIn }
import server/verbs { Verbs }
import ./congestion { Lane }
import ./state { database, Name, Night, State }
import ./topology { Role, opposite }
import ./traffic { Layout }

pub fn add_routes(edit router: http.Router<Text>) {
  router.read("GET /nights/:night", summary)
  router.read("GET /nights/:night/links/:network", links)
}

// `wanted` is a night's number, or "last".
fn find_night(state: State, wanted: Str) -> (Int, Night) {
  number = if wanted == "last" { state.last_night } else { error.found(wanted.to_int()) }
  (number, state.nights.get(number) else fail error.not_found("that night hasn't been run"))
}

fn find_member(layout: Layout, name: Str) -> Size {
  layout.members.find_where(member => member.name == name)
    else fail error.not_found("that network wasn't at the exchange on that night")
}

// One direction of a link. `to_is` says what `to` is to `from`.
data LaneView is Json {
  from: Text,
  to: Text,
  to_is: Role,
  capacity_gb: Int,
  offered_gb: Int,
  carried_gb: Int,
  is_crowded: Bool,
}

fn lane_view(layout: Layout, from: Size, to: Size, to_is: Role, lane: Lane) -> LaneView {
  LaneView {
    from: layout.members[from].name,
    to: layout.members[to].name,
    to_is,
    capacity_gb: lane.capacity_gb,
    offered_gb: lane.offered_gb,
    carried_gb: lane.carried_gb,
    is_crowded: lane.is_crowded(),
  }
}

// The fullest lane is first.
fn lane_views(night: Night) -> List<LaneView> {
  var views = List<LaneView>()
  for at, link in night.layout.links {
    (forward, back) = traffic.lanes_of(at)
    views.push(lane_view(night.layout, link.first, link.second, link.role, night.lanes[forward]))
    views.push(
      lane_view(night.layout, link.second, link.first, opposite(link.role), night.lanes[back])
    )
  }

  views.sort_by(view => -F64(view.offered_gb) / F64(view.capacity_gb))
  views
}

data Summary is Json { night: Int, ran_at: Moment, networks: List<Text>, crowded: List<LaneView> }

fn summary(_: SignedIn<Text>, request: Request, night: Str) -> Summary {
  database.read(request, state => {
    (number, found) = find_night(state, night)
    Summary {
      night: number,
      ran_at: found.ran_at,
      networks: found.layout.members.map(member => member.name),
      crowded: lane_views(found).filter(view => view.is_crowded),
    }
  })
}

data Links is Json { night: Int, links: List<LaneView> }

fn links(_: SignedIn<Text>, request: Request, night: Str, network: Name) -> Links {
  database.read(request, state => {
    (number, found) = find_night(state, night)
    _ = find_member(found.layout, network)
    Links {
      night: number,
      links: lane_views(found).filter(view => view.from == network or view.to == network),
    }
  })
}
