// The charts at the back of her log: her track, the winds, and her height through the night.
import fields
import icons { Icon }
import extra/data_table
import ./atlas { Frame }
import ./chart { Line }
import ./gauge { Doubt }
import ./log { Entry, source_of, spell_title, spells_flown, winds_by_spell }
import ./map { Country, Pin }
import ./pins
import ./session
import ./vector { Vector }
import ./wind { Layer }
import ./words

// The map is a square that reaches this many units each way from its middle.
const map_reach = 200
const map_size = 2 * map_reach

// Its scale starts a little way in from the left edge, and has to stop short of the right.
const rule_left = -map_reach + 16
const longest_rule = F64(map_reach - 2 - rule_left)

pub view TrackPlate(entries: List<Entry>) {
  live frame = Frame.around(
    session.flight.track.map(place => place.spot) + entries.map(entry => entry.subject),
    F64(map_size),
    F64(map_size),
  )

  live offsets = pins.spread(entries.map(entry => @frame.offset_of(entry.subject)))

  // The map is always at least 900 meters wide, so the shorter one fits.
  live rule = if 1000.0 * @frame.scale <= longest_rule {
    (1000.0, "1 km")
  } else {
    (500.0, "500 m")
  }

  <figure class="track">
    <svg
      viewBox="{-map_reach} {-map_reach} {map_size} {map_size}"
      role="img"
      aria-label="A map of the flight"
    >
      <Country frame={@frame}/>
      for i, entry in entries { <Pin at={@offsets[i]} label={entry.label}/> }
      (meters, label) = @rule
      <path class="rule" d="M{rule_left} 180v4h{(meters * @frame.scale).to_fixed(1)}v-4"/>
      <text x={rule_left} y="174">{label}</text>
      <text x="180" y="-178" text-anchor="middle">"N"</text>
      <path class="rule" d="M180 -150v-22l-4 8"/>
    </svg>
    <figcaption>"Our track, in the colors of the winds that carried us"</figcaption>
  </figure>
}

// On the rose, each km/h is this long.
const rose_scale = 9.5

pub view WindPlate(chart: List<Line>) {
  <figure class="rose">
    <svg viewBox="-200 -200 400 400" role="img" aria-label="A rose of the winds on the chart">
      for speed in [5, 10, 15] {
        <circle class="faint" r={rose_scale * F64(speed)}/>
        corner = 0.72 * rose_scale * F64(speed)
        <text x={-corner} y={corner + 8.0} text-anchor="end">"{speed} km/h"</text>
      }
      <path class="faint" d="M-170 0H170M0 -170V170"/>
      for (name, x, y) in [("N", 0, -178), ("E", 182, 4), ("S", 0, 186), ("W", -182, 4)] key name {
        <text x={x} y={y} text-anchor="middle">{name}</text>
      }
      for line in chart { <WindArrow line={line}/> }
    </svg>
    <figcaption>
      "The winds we sampled. A dashed one was seen, but not flown."
      if chart.any(line => line.is_in_doubt) {
        " A faded one, or a “?”, was in doubt when we landed."
      }
    </figcaption>
  </figure>
}

// The valley air follows each valley, so its arrow shows how it blew where she first sampled it.
view WindArrow(line: Line) {
  wind = if line.layer == :valley {
    session.night.air.wind_at(session.flight.track[0], 0)
  } else {
    line.wind
  }

  length = (3.6 * rose_scale * wind.length()).round()
  degrees = wind.bearing().to_degrees().round()

  <g
    class="wind"
    class.doubtful={line.is_in_doubt}
    class.unflown={line.seconds_flown == 0}
    transform="rotate({degrees})"
  >
    <line y2={6.0 - length} stroke={line.layer.color}/>
    <path d="M0 {-length}l6 14h-12z" fill={line.layer.color}/>
  </g>
}

// The barograph is this many units wide and high.
const trace_width = 900.0
const trace_height = 180.0

fn on_trace(second: Int, height: F64) -> Vector {
  Vector {
    x: trace_width * F64(second) / F64(max(1, session.flight.seconds())),
    y: trace_height * (1.0 - height / Layer.moon.top),
  }
}

pub view HeightPlate(entries: List<Entry>, chart: List<Line>) {
  live track = session.flight.track
  live seconds = List.filled_by(301, i => session.flight.seconds() * i / 300)
  live air = @seconds.map(second => on_trace(second, @track[second].height))
  live ground =
    @seconds.map(second => on_trace(second, session.night.air.land.height_at(@track[second].spot)))

  <figure class="barograph">
    <svg viewBox="-50 -16 970 222" role="img" aria-label="Our height through the flight">
      for line in chart {
        (top, bottom) = (on_trace(0, line.layer.top).y, on_trace(0, line.layer.bottom).y)
        <rect y={top} width={trace_width} height={bottom - top} fill={line.layer.color}/>
        <text class="level" x="-8" y={top + 4.0} text-anchor="end">
          {words.height(line.layer.top)}
        </text>
      }
      <polygon points="0,{trace_height} {atlas.points(@ground, places: 1)} {trace_width},{trace_height}"/>
      <polyline points={atlas.points(@air, places: 1)}/>
      for entry in entries {
        <Pin at={on_trace(entry.second, entry.her.height)} label={entry.label}/>
      }
      <text y="198">{words.clock(0)}</text>
      <text x={trace_width} y="198" text-anchor="end">{words.clock(session.flight.seconds())}</text>
    </svg>
    <figcaption>"Our height, and the ground beneath us"</figcaption>
  </figure>
}

data WindRow {
  layer: Layer,
  heights: Text,
  heading: Text,
  speed: Text,
  read: Text,
  source: Text,
  is_in_doubt: Bool,
}

WindRow is fields.Fields

fn row_of(line: Line) -> WindRow {
  layer = line.layer
  WindRow {
    layer,
    heights: "{layer.bottom.to_fixed(0)} to {words.height(layer.top)}",
    heading: words.heading(layer, line.wind),
    speed: words.speed(line.wind),
    read: if line.second is some(second) { words.clock(second) } else { "Never changes" },
    source: source_of(line),
    is_in_doubt: line.is_in_doubt,
  }
}

// The rows keep the order of the air itself, so none of the columns sorts.
pub view WindTable(chart: List<Line>) {
  live columns = [
    ("layer", "Layer"), ("heights", "Height"), ("heading", "Goes"), ("speed", "Speed"),
    ("read", "Read at"), ("source", "How we know"),
  ]
    .filter(((field, _)) => field != "read" or session.winds == :turning)
    .map(((field, label)) => data_table.column(field, label, sortable: false))
  live rows = chart.reversed().map(line => row_of(line))
  live table = data_table.table(@rows, row => row.layer.name, @columns)

  <data_table.Table table={@table} label="Wind chart" class="winds">
    view cell(row, field) {
      if field == "layer" {
        <LayerName layer={row.layer}/>
      } else if field == "heading" and row.is_in_doubt {
        <span class="doubtful">{row.heading}" "<Doubt/></span>
      } else {
        "{@table.cell_text(row, field)}"
      }
    }
  </data_table.Table>
}

view LayerName(layer: Layer) {
  <span class="swatch" style.background-color={layer.color}></span>
  {layer.title}
}

data GridRow { layer: Layer }
GridRow is fields.Fields

// What she read of each layer aloft in each calm spell. A spell's column is named by its number.
pub view WindGrid(chart: List<Line>) {
  live columns = [data_table.column("layer", "Layer", sortable: false)][..]
    + spells_flown(session.flight).map(spell => {
      data_table.column(
        "{spell}",
        spell_title(spell, session.flight),
        sortable: false,
        has_data: false,
      )
    })

  live rows = chart.reversed()
    .filter(line => line.layer != :valley)
    .map(line => GridRow { layer: line.layer })
  live winds =
    Layer.all.map(layer => winds_by_spell(session.night.air, session.flight, session.notes, layer))
  live table = data_table.table(@rows, row => row.layer.name, @columns)

  <figure class="spells">
    <data_table.Table
      table={@table}
      label="Winds in each calm spell"
      cards={false}
      empty="We read no wind aloft."
    >
      view cell(row, field) {
        if field.to_int() is some(spell) {
          if @winds[Int(row.layer)][spell] is some(wind) {
            <span
              class="way"
              role="img"
              aria-label={words.direction(wind)}
              style.rotate="{wind.bearing().to_degrees().round()}deg"
            >
              <Icon name={icons.arrow_up}/>
            </span>
          }
        } else {
          <LayerName layer={row.layer}/>
        }
      }
    </data_table.Table>
    <figcaption>"The winds that we read in each calm spell. North is up."</figcaption>
  </figure>
}
