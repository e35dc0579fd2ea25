// What a change would do to each group and each water that it touches.
import ../rules/preview { Choice, Effect, Preview }
import ../words
import ./card { Portrait, WaterPortrait }

pub view Effects(preview: Preview) {
  live changes = preview.effects.filter(effect => effect.is_a_change())

  <section class="effects" aria-live="polite">
    <h3>"What this would do"</h3>
    if @changes.is_empty() {
      <p class="muted">"No clock would change."</p>
    } else {
      <ul>
        for effect in @changes key effect.group() {
          <li>
            <Portrait kind={effect.after.group.details.kind}/>
            <div>
              <strong>{effect.after.group.details.name}</strong>
              <small>{words.change_of_outlook(effect)}</small>
            </div>
            <span class="cost" data-weight={weight(effect).name}>{words.cost(effect)}</span>
          </li>
        }
      </ul>
    }
    for at, change in words.water_changes(preview.tanks) key at {
      <p class="water-change"><WaterPortrait/> {change}</p>
    }
  </section>
}

// What a tank would cost the others, all told.
pub view ChoiceCost(choice: Choice) {
  live total = choice.delay_to_others()
  live is_open_ended = choice.others.any(effect => effect.after.is_held)
  live tone: Weight = if @total > 0 or @is_open_ended { :delay } else { :harmless }

  <span class="costs">
    <span class="cost" data-weight={@tone.name}>{words.delay(@total, @is_open_ended)}</span>
    if choice.illness_count() > 0 {
      <span class="cost" data-weight="illness">"Illness risk"</span>
    }
    if choice.recall_count() > 0 { <span class="cost" data-weight="recall">"Recall"</span> }
  </span>
}

// The style sheet colors a cost by its weight.
type Weight = harmless | delay | recall | illness

fn weight(effect: Effect) -> Weight {
  if effect.brings_recall() { return :recall }
  if effect.brings_illness() { :illness } else if effect.delay > 0 { :delay } else { :harmless }
}
