// The fields for each kind of box.
import ../rules/conditions { Comparison, Condition, Threshold, max_level }
import ../rules/project { Scale }
import ../rules/tree {
  Cooldown, Node, NodeId, Pose, Sort, Ticks, max_cooldown, max_name_length, max_ticks,
}
import ../state/boxes
import ../state/workshop
import ./effect_fields { EffectFields }

pub view Settings(node: Node) {
  id = node.id

  if node.kind is not :test(_) {
    <label>
      "Name"
      <input
        maxlength={max_name_length}
        placeholder={node.kind.sort().label}
        value="{node.name}"
        on.input={boxes.rename(id, value)}
        on.blur={workshop.end_gesture()}
      />
    </label>
  }

  // This is outside the match, so that it keeps the focus when it changes the kind.
  if node.kind.is_group() { <GroupChoice id={id} sort={node.kind.sort()}/> }
  match node.kind {
    :priority => {}
    :sequence(commits) => {
      <label data-tip="Once under way, it stops checking the tests that it has passed.">
        <input
          type="checkbox"
          role="switch"
          checked={commits}
          on.change={boxes.set_kind(id, :sequence(checked))}
        />
        "Commit once started"
      </label>
      <CooldownChoice id={id} cooldown={node.cooldown}/>
    }
    :test(condition) => <TestFields id={id} condition={condition}/>
    :action(ticks, pose) => {
      <Slider
        label="Ticks"
        level={ticks}
        most={max_ticks}
        on.slide={boxes.set_kind(id, :action(Ticks(value), pose), gesture: "ticks {id}")}
      />
      <label>
        "Acted out as"
        <select value={pose} on.change={boxes.set_kind(id, :action(ticks, value))}>
          for choice in Pose.all { <option value={choice.name}>{choice.label}</option> }
        </select>
      </label>
    }
    :wait(ticks) => <Slider
      label="Ticks"
      level={ticks}
      most={max_ticks}
      on.slide={boxes.set_kind(id, :wait(Ticks(value)), gesture: "ticks {id}")}
    />
  }
  if node.kind.takes_time() { <EffectFields node={node}/> }
}

view GroupChoice(id: NodeId, sort: Sort) {
  <label>
    "Its children are"
    <select value={sort} on.change={boxes.set_kind(id, boxes.new_kind(value))}>
      <option value="priority">"Tried by priority"</option>
      <option value="sequence">"Run in sequence"</option>
    </select>
  </label>
}

view CooldownChoice(id: NodeId, cooldown: Cooldown?) {
  <label>
    "Cooldown"
    <select value={Int(cooldown else 0)} on.change={boxes.set_cooldown(id, Cooldown.of(value))}>
      <option value="0">"None"</option>
      for length in 1..=max_cooldown {
        <option value={length}>{length.with_noun("tick", "ticks")}</option>
      }
    </select>
  </label>
}

view TestFields(id: NodeId, condition: Condition) {
  scale = workshop.project.fact(condition.fact).scale

  <label>
    "Fact"
    <select
      value={condition.fact}
      on.change={boxes.set_kind(id, :test(workshop.project.fact(value).usual_test()))}
    >
      for fact in workshop.project.facts { <option value={fact.id}>{fact.title()}</option> }
    </select>
  </label>
  <label>
    "Passes when it's"
    <select
      value={condition.comparison}
      on.change={boxes.set_kind(id, :test(Condition { ..condition, comparison: value }))}
    >
      for choice in Comparison.all {
        <option value={choice.name}>{wording(scale, choice)}</option>
      }
    </select>
  </label>
  if scale == :gauge {
    <Slider
      label="Level"
      level={condition.threshold}
      most={max_level}
      on.slide={
        changed = Condition { ..condition, threshold: Threshold(value) }
        boxes.set_kind(id, :test(changed), gesture: "threshold {id}")
      }
    />
  }
}

table wording(scale: Scale, comparison: Comparison) -> Str {
  :flag  | :at_least => "Yes"
  :flag  | :below    => "No"
  :gauge | :at_least => "At least"
  :gauge | :below    => "Below"
}

view Slider(label: Str, level: Int, most: Int, on.slide: Int) {
  <label>
    <span>"{label}: " <b>"{level}"</b></span>
    <input
      type="range"
      aria-label={label}
      min="1"
      max={most}
      value={level}
      on.input={on.slide(value)}
      on.change={workshop.end_gesture()}
    />
  </label>
}
