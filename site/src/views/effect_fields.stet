// The effects of an action or a wait, and the fields that add, change and remove them.
import icons { Icon }
import ../rules/effects { Effect, Verb, max_effects }
import ../rules/project { Fact }
import ../rules/tree { Node }
import ../rules/words
import ../state/boxes
import ../state/workshop
import ./icon_button { IconButton }

pub view EffectFields(node: Node) {
  live spare = workshop.project.facts.filter(fact => node.effects.all(it => it.fact != fact.id))

  // The button may disable itself, so the focus goes to the new effect.
  fn add() {
    place = node.effects.size
    boxes.set_effects(node.id, node.effects + [@spare[0].usual_effect()])
    Window.focus("effect-{place}")
  }

  fn put(place: Size, replacement: [Effect]) {
    boxes.set_effects(node.id, node.effects[..place] + replacement + node.effects[place + 1..])
  }

  <section aria-label="Effects" tabindex="-1">
    <h3>"Effects, when it finishes"</h3>
    for place, effect in node.effects key place {
      <Fields
        place={place}
        effect={effect}
        choices={workshop.project.facts.filter(it => it.id == effect.fact or @spare.has(it))}
        on.alter={put(place, [value])}
        on.remove={put(place, [])}
      />
    }
    <button
      class="small"
      disabled={node.effects.size == max_effects or @spare.is_empty()}
      on.click={add()}
    >
      <Icon name={icons.plus}/> "Add effect"
    </button>
    if node.effects.size == max_effects {
      <small class="muted">"A box has up to {max_effects} effects."</small>
    } else if @spare.is_empty() {
      <small class="muted">"Each effect needs a fact of its own."</small>
    }
  </section>
}

view Fields(place: Size, effect: Effect, choices: [Fact], on.alter: Effect, on.remove) {
  fact = workshop.project.fact(effect.fact)

  <div class="effect" role="group" aria-label="Effect {place + 1}">
    <select
      id="effect-{place}"
      class="subject"
      aria-label="Fact of effect {place + 1}"
      value={effect.fact}
      on.change={on.alter(workshop.project.fact(value).adopted(effect))}
    >
      for choice in choices { <option value={choice.id}>{choice.title()}</option> }
    </select>
    // With this key, a button that has the focus never comes to remove a different effect.
    <IconButton key={effect.fact} icon={icons.trash} label="Remove effect" on.click={on.remove()}/>
    <select
      aria-label="Change of effect {place + 1}"
      value={effect.verb}
      on.change={on.alter(effect.with_verb(value))}
    >
      for verb in Verb.all {
        if fact.allows(effect.with_verb(verb)) { <option value={verb.name}>{verb.label}</option> }
      }
    </select>
    <select
      class="amount"
      aria-label="Amount of effect {place + 1}"
      value={effect.amount}
      on.change={on.alter(Effect { ..effect, amount: value })}
    >
      for amount in effect.verb.least()..=fact.highest() {
        <option value={amount}>{words.level(fact, amount)}</option>
      }
    </select>
  </div>
}
