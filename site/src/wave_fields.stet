// The part of the plan's form that lists the waves.
import editing { Draft }
import icons { Icon }
import ../../share/plan { Wave, Waves }

pub view WaveFields(edit waves: Draft<Waves>) {
  fn add_wave() {
    @waves.add().id.set(Random.below(1 << 50))
    Window.focus("wave-{@waves.size}")
  }

  <section class="card stack waves">
    <hgroup>
      <h2>"Waves"</h2>
      <p>
        "Paces are in min:sec per km. A wave's last runner may need some minutes to cross the start line."
      </p>
    </hgroup>
    for position, wave in @waves {
      <div class="wave">
        <OneWave wave={edit @waves[position]} number={position + 1}/>
        <button
          type="button"
          class="ghost icon small"
          aria-label="Remove wave {position + 1}"
          on.click={_ = @waves.remove(position)}
        >
          <Icon name={icons.x}/>
        </button>
      </div>
    }
    <div>
      <button type="button" form-part={edit @waves} on.click={add_wave()}>
        <Icon name={icons.plus}/>"Add wave"
      </button>
    </div>
  </section>
}

view OneWave(edit wave: Draft<Wave>, number: Int) {
  <div class="name">
    <WaveField label="Wave" number={number} id="wave-{number}" value={edit @wave.name}/>
  </div>
  <div>
    <WaveField label="Start time" number={number} type="time" value={edit @wave.start}/>
  </div>
  <div class="pace">
    <WaveField
      label="Fastest pace"
      number={number}
      placeholder="min:sec"
      value={edit @wave.fastest}
    />
  </div>
  <div class="pace">
    <WaveField
      label="Slowest pace"
      number={number}
      placeholder="min:sec"
      value={edit @wave.slowest}
    />
  </div>
  <div>
    <WaveField
      label="Minutes to cross"
      number={number}
      inputmode="numeric"
      value={edit @wave.minutes_to_cross}
    />
  </div>
}

view WaveField(label: Str, number: Int, ...input) {
  <label><span>{label}</span><input aria-label="{label} {number}" required .../></label>
}
