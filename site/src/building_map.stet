// A diagram of a building, with each passage marked by how it suits the reader. It adds nothing
// that she needs, since the list of destinations and the answer say it in words.
import browser
import icons { Icon }
import extra/zoomable { Zoom, Zoomable }
import ../../share/place { Place }
import ../../src/fit { Fit }
import ../../src/ways { Guide }
import ./map_layout { Line, Point, box_height, box_width, flag_radius, marker_radius }
import ./symbols
import ./wording

pub view BuildingMap(guide: Guide) {
  live diagram = map_layout.lay_out(guide.plan)
  live legs = guide.directions?.legs else []
  var frame: (F64, F64)? = none
  var zoom = Zoom.new()

  // It opens at the start of her way, or else at the first place in the top row.
  live start =
    @legs.first().map(leg => @diagram.centres.get(leg.from)) else @diagram.centres.values().first()
  live opening = match (@start, @frame) {
    (some(centre), some((width, height))) => some(@diagram.opening(centre, width, height))
    else => none
  }

  task open_readably {
    restart on @opening

    if @opening is some(it) { @zoom = Zoom.new(it.zoom, it.x, it.y) }
  }

  fn measure(drawing: Element) {
    observer = ResizeObserver(entries => {
      box = entries[0].content_rect
      if box.width > 0.0 and box.height > 0.0 { @frame = (box.width, box.height) }
    })

    observer.observe(drawing)
  }

  <figure class="map" class.has-way={not @legs.is_empty()}>
    <Zoomable
      label="Diagram of the building"
      class="zoomer"
      zoom={edit @zoom}
      most={8.0 * (@opening?.zoom else 1.0)}
    >
      <svg
        class="drawing"
        viewBox="0 0 {@diagram.width} {@diagram.height}"
        role="img"
        aria-label="The places, joined by their passages"
        on.mount={measure(element)}
      >
        for line in @diagram.lines key line.passage.id {
          fit = guide.passage_fits.get(line.passage.id) else continue
          <PassageLine
            line={line}
            fit={fit}
            is_on_way={@legs.any(leg => leg.passage.id == line.passage.id)}
          />
        }
        for place in guide.plan.places {
          centre = @diagram.centres.get(place.id) else continue
          <PlaceBox
            place={place}
            centre={centre}
            is_on_way={@legs.any(leg => leg.from == place.id or leg.to == place.id)}
          />
        }
        // The flags come last, so that no line or place covers one.
        for line in @diagram.lines if guide.reported.has(line.passage.id) key line.passage.id {
          <Flag line={line}/>
        }
      </svg>
    </Zoomable>
    <figcaption>
      for fit in Fit.all {
        <span class="key fit-{fit.name}">{wording.verdict(fit)}</span>
      }
      if not guide.reported.is_empty() {
        <span class="flag-key"><Icon name={icons.flag}/>"Problem reported"</span>
      }
      <span>"Not to scale"</span>
      if @zoom.scale > 1.0 { <span>"Drag to see the rest"</span> }
    </figcaption>
  </figure>
}

view PassageLine(line: Line, fit: Fit, is_on_way: Bool) {
  middle = line.middle

  <g class="passage fit-{fit.name}" class.on-way={is_on_way} data-tip={line.passage.details.name}>
    <path class="line" d={line.path()}/>
    <circle cx={middle.x} cy={middle.y} r={marker_radius}/>
    <g transform="translate({middle.x - 8} {middle.y - 8})">
      <Icon name={symbols.of_passage(line.passage.kind)} width="16" height="16"/>
    </g>
  </g>
}

view Flag(line: Line) {
  Point { x, y } = line.flag()

  <g class="flag" data-tip="{line.passage.details.name}: problem reported">
    <circle cx={x} cy={y} r={flag_radius}/>
    <g transform="translate({x - 7} {y - 7})"><Icon name={icons.flag} width="14" height="14"/></g>
  </g>
}

view PlaceBox(place: Place, centre: Point, is_on_way: Bool) {
  <g class="place" class.on-way={is_on_way} data-tip={place.details.name}>
    <rect
      x={centre.x - box_width / 2}
      y={centre.y - box_height / 2}
      width={box_width}
      height={box_height}
      rx={if place.is_entrance() { box_height / 2 } else { 8 }}
    />
    <text x={centre.x} y={centre.y}>{shortened(place.details.name)}</text>
  </g>
}

fn shortened(name: Str) -> Text {
  if name.size <= 18 { name } else { "{name.first_bytes(16)}…" }
}
