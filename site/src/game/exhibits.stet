// The hands that a seat has held with its active habit, in piles.
import ../../../share/evidence { Reaction }
import ../../../share/habits { Cards, Habit }
import ../../../share/sight { Sight }
import ./cards { CardPair }

// Those that fit `theory` are ringed.
pub view Exhibits(sight: Sight, subject: Int, theory: Habit?) {
  <dl class="evidence">
    if subject == sight.me {
      for reaction in Reaction.all {
        <Pile
          title={pile_title(reaction)}
          hands={evidence.own_cards_by_reaction(sight, reaction)}
          theory={theory}
        />
      }
    } else {
      <Pile
        title="Twitched on"
        hands={evidence.cards_by_ear(sight, subject, true)}
        theory={theory}
      />
      <Pile
        title="Was still on"
        hands={evidence.cards_by_ear(sight, subject, false)}
        theory={theory}
      />
    }
  </dl>
}

table pile_title(reaction: Reaction) -> Str {
  :read    => "They stared, and were right"
  :misread => "They stared, and were wrong"
  :ignored => "Nobody stared"
}

view Pile(title: Str, hands: List<Cards>, theory: Habit?) {
  <dt>{title}</dt>
  <dd aria-label={title}>
    if hands.is_empty() { <span class="muted">"No hands yet"</span> }
    for i, cards in hands key i {
      <span class="exhibit" class.fits={theory?.fits(cards) == true}>
        <CardPair cards={cards}/>
      </span>
    }
  </dd>
}
