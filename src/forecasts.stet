// Working out a player's next bill ahead of time, from the same parts as a night.
import ./access { Player }
import ./billing
import ./policy { Policy }
import ./state { Name, State, Statement }
import ./survey { agreed_prices, is_survey_of, survey }
import ./traffic { Layout }

// The next night's number, and the player's bill if it were run now with these policies.
pub fn forecast(
  state: State,
  player: Player,
  policies: Map<Text, Policy<Name>>,
) -> (Int, Statement) {
  claim result.0 == state.last_night + 1
  claim state.networks.row(player.name) is some(own)
    and result.1.balance_cents == own.balance_cents + billing.exact_profit_cents(result.1.bill)

  // It's the player's own bill, by the same rules as in `nights.run`.
  claim any surveyed: Layout {
    is_survey_of(state, result.0, name => policies.get(name) else Policy {}, surveyed) and {
      sent = traffic.send(surveyed)
      any own in 0..surveyed.members.size {
        surveyed.members[own].name == player.name
          and result.1.bill.is_due(surveyed, agreed_prices(state), sent.lanes, own)
          and sent.usage.get(own) == some(result.1.bill.usage)
      }
    }
  }

  night = state.last_night + 1
  (layout, prices) = survey(state, night, name => policies.get(name) else Policy {})
  at = layout.members.find_where(member => member.name == player.name)
    else panic("each network is a member")
  bill = billing.bills(layout, prices, traffic.send(layout))[at]
  network = state.networks.get(player.name) else panic("a player has a network")
  (night, Statement { bill, balance_cents: network.balance_cents + bill.profit_cents() })
}
