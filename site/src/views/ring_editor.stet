// The list of rings, and the controls for the one that's chosen.
import icons { Icon }
import extra/sortable { Sortable }
import ../rules/catalog { Feather, Tip }
import ../rules/design { Edge, Ring, max_band, max_rings, max_sockets, min_sockets }
import ../state/studio
import ./color_sequence { ColorSequence }
import ./dyes { Swatch }
import ./ordering
import ./slider { Slider }

var picked = 0

// The picked ring can be taken away by an undo, or by opening another design.
live chosen = min(@picked, studio.design.rings.size - 1)

fn add() {
  @picked = studio.design.rings.size
  studio.change(it => it.add_ring())
}

fn remove(index: Int) {
  if index < @chosen { @picked = @chosen - 1 }
  studio.change(it => it.remove_ring(index))
}

fn move(from: Int, to: Int) {
  studio.change(it => it.rings = ordering.moved(it.rings, from, to))
  @picked = to
}

pub view RingEditor() {
  rings = studio.design.rings

  <div class="group">
    <header>
      <h2>"Rings " <small>"from the inside out"</small></h2>
      <button class="ghost small" disabled={rings.size == max_rings} on.click={add()}>
        <Icon name={icons.plus}/>"Add a ring"
      </button>
    </header>
    <Sortable
      class="rings"
      items={ordering.keyed(rings)}
      id={keyed => keyed.id}
      name={keyed => "Ring {keyed.index + 1}"}
      label="Rings in order"
      on.move={move(value.from.index, value.to.index)}
    >
      view row(keyed) { <RingRow index={keyed.index} ring={keyed.item}/> }
    </Sortable>
  </div>
  <RingControls key={@chosen} index={@chosen} ring={rings[@chosen]}/>
}

view RingRow(index: Int, ring: Ring) {
  <div class="ring">
    <button class="plain choose" aria-pressed={index == @chosen} on.click={@picked = index}>
      <b>"{index + 1}"</b>
      <span>"{ring.sockets} {ring.feather.name}"</span>
      for at, dye in ring.colors key at { <Swatch dye={dye}/> }
    </button>
    <button
      class="ghost small icon"
      aria-label="Remove ring {index + 1}"
      disabled={studio.design.rings.size == 1}
      on.click={remove(index)}
    >
      <Icon name={icons.x}/>
    </button>
  </div>
}

view RingControls(index: Int, ring: Ring) {
  <div class="group">
    <h2>"Ring {index + 1}"</h2>
    <PlumeChoices index={index} ring={ring}/>
    <Slider
      label="Plumes"
      amount={ring.sockets}
      least={min_sockets}
      most={max_sockets}
      on.slide={studio.adjust(it => it.rings[index].sockets = value)}
    />
    <Lengths index={index} ring={ring}/>
  </div>
  <ColorSequence index={index} ring={ring}/>
  if ring.colors.size > 1 {
    <Slider
      label="Stripe width"
      amount={ring.band}
      least={1}
      most={max_band}
      on.slide={studio.adjust(it => it.rings[index].band = value)}
    />
  }
}

view PlumeChoices(index: Int, ring: Ring) {
  <div class="choices">
    <label>
      "Feather"
      <select value={ring.feather} on.change={studio.change(it => it.rings[index].feather = value)}>
        for feather in Feather.all { <option value={feather.name}>{feather.label}</option> }
      </select>
    </label>
    <label>
      "Edge"
      <select value={ring.edge} on.change={studio.change(it => it.rings[index].edge = value)}>
        for edge in Edge.all { <option value={edge.name}>{edge.label}</option> }
      </select>
    </label>
    <label>
      "Tips"
      <select value={ring.tip} on.change={studio.change(it => it.rings[index].tip = value)}>
        for tip in Tip.all { <option value={tip.name}>{tip.label}</option> }
      </select>
    </label>
  </div>
}

view Lengths(index: Int, ring: Ring) {
  <LengthSlider
    label="Center length"
    ring={ring}
    length={ring.center_length}
    on.slide={studio.adjust(it => it.rings[index].center_length = value)}
  />
  if studio.design.is_symmetrical {
    <LengthSlider
      label="End length"
      ring={ring}
      length={ring.left_length}
      on.slide={studio.adjust(it => it.rings[index].set_both_ends(value))}
    />
  } else {
    <LengthSlider
      label="Left length"
      ring={ring}
      length={ring.left_length}
      on.slide={studio.adjust(it => it.rings[index].left_length = value)}
    />
    <LengthSlider
      label="Right length"
      ring={ring}
      length={ring.right_length}
      on.slide={studio.adjust(it => it.rings[index].right_length = value)}
    />
  }
}

view LengthSlider(label: Str, ring: Ring, length: Int, on.slide: Int) {
  <Slider
    label={label}
    amount={ring.available(length)}
    least={ring.feather.shortest}
    most={ring.feather.longest}
    unit=" cm"
    on.slide={on.slide(value)}
  />
}
