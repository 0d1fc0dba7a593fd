// A vessel in cross-section, with its wine in a layer for each portion.
import ../rules/blend { Blend }
import ../rules/entry { VesselKind }
import ../rules/mixture { portions }
import ./colors

// The paths fit a square of 100. A full vessel's wine reaches from `bottom` up to `top`.
data Shape { outline: Text, fittings: Text, top: F64, bottom: F64 }

fn shape_of(kind: VesselKind) -> Shape {
  match kind {
    :tank => Shape {
      outline: "M22 14 Q50 3 78 14 V84 Q50 93 22 84 Z",
      fittings: "M43 8 V3 H57 V8 M22 30 H78 M22 68 H78 M28 86 V99 M72 86 V99 M78 78 H85 V82",
      top: 8.5,
      bottom: 88.5,
    }
    :barrel => Shape {
      outline: "M10 31 Q50 13 90 31 Q96 56 90 81 Q50 99 10 81 Q4 56 10 31 Z",
      fittings: "M21 27 Q16 56 21 85 M32 24 Q29 56 32 88 M68 24 Q71 56 68 88 M79 27 Q84 56 79 85"
        + " M46 22 V17 H54 V22 M26 87 L21 99 H79 L74 87",
      top: 22.0,
      bottom: 90.0,
    }
    :tinaja => Shape {
      outline: "M37 12 H63 Q60 20 67 24 C98 42 80 82 58 98 H42 C20 82 2 42 33 24 Q40 20 37 12 Z",
      fittings: "M34 12 H66 M21 36 Q50 44 79 36 M36 99 H64",
      top: 12.0,
      bottom: 98.0,
    }
    :keg => Shape {
      outline: "M31 52 Q31 46 37 46 H63 Q69 46 69 52 V92 Q69 98 63 98 H37 Q31 98 31 92 Z",
      fittings: "M35 46 V38 H65 V46 M44 42 H56 M30 63 H70 M30 81 H70",
      top: 46.0,
      bottom: 98.0,
    }
  }
}

// A portion's place in a stack, where the whole stack runs from 0 to 1.
pub data Layer { key name: Text, start: F64, size: F64, tone: Int }

pub fn layers(blend: Blend) -> List<Layer> {
  var stack = List<Layer>(), start = 0.0
  for portion in portions(blend, colors.facet) {
    size = portion.share.fraction()
    stack.push(Layer {
      name: portion.name,
      start,
      size,
      tone: colors.tone(colors.facet, portion.name),
    })

    start += size
  }

  stack
}

// The outlines that each drawing clips its wine to. A page draws this once.
pub view Outlines() {
  <svg class="outlines" aria-hidden="true">
    for kind in VesselKind.all {
      <clipPath id="inside-{kind.name}"><path d={shape_of(kind).outline}/></clipPath>
    }
  </svg>
}

pub view VesselArt(kind: VesselKind, blend: Frozen<Blend>?, fullness: F64) {
  shape = shape_of(kind)
  depth = (shape.bottom - shape.top) * fullness

  <svg class="art {kind.name}" viewBox="0 0 100 100" aria-hidden="true">
    <path class="inside" d={shape.outline}/>
    <g class="wine">
      if blend is some(wine) {
        for layer in layers(wine) {
          <rect
            class="tone-{layer.tone}"
            width="100"
            y={shape.bottom - depth * (layer.start + layer.size)}
            height={depth * layer.size}
          />
        }
      }
    </g>
    <path class="fittings" d={shape.fittings}/>
    <path class="wall" d={shape.outline}/>
  </svg>
}
