// A little drawing of each home's building. It's only decoration, and follows from the home's id.
import random

table Paint | wall: Literal | sky: Literal {
  brick     | "#b5573c"     | "#f6dfc4"
  ochre     | "#d9a441"     | "#d5e6e4"
  sage      | "#7c9a7e"     | "#f5e6cc"
  slate     | "#5d7891"     | "#f7ddd0"
  rose      | "#cf8d80"     | "#dbe6ee"
  plum      | "#7d5a6b"     | "#e3e9d3"
  sand      | "#c9b08a"     | "#cfe0ea"
}

type Roof = gable | flat | mansard

const ground = 84
const story = 13
const bay = 14

pub view Facade(id: Int) {
  live look = choose_look(id)
  live width = @look.bays * bay + 6
  live left = 100 - @width / 2
  live top = ground - @look.floors * story - 5

  <svg class="facade" viewBox="0 0 200 90" preserveAspectRatio="xMidYMax slice" aria-hidden="true">
    <rect width="200" height="90" fill={@look.paint.sky}/>
    <circle cx={200 - @look.tree_x} cy="20" r="9" fill="#fff" opacity="0.7"/>
    <path
      d="M0 84V58h22V46h26v18h24V40h58v14h24V44h24v22h22v18z"
      fill={@look.paint.wall}
      opacity="0.16"
    />
    <rect x={@left} y={@top} width={@width} height={ground - @top} fill={@look.paint.wall}/>
    <path d="M{@left - 3} {@top}{roof_path(@look.roof, @width + 6)}" fill="#453a38"/>
    <path d={windows_path(@look, @left, @top)} fill="#fbf6ea"/>
    <rect x={@left + 6} y={ground - 12} width="8" height="12" fill="#453a38"/>
    <rect x={@look.tree_x - 1} y="68" width="2" height="16" fill="#5b4636"/>
    <ellipse cx={@look.tree_x} cy="63" rx="10" ry="12" fill="#4f7f62"/>
    <rect y={ground} width="200" height="6" fill="#a59c8c"/>
  </svg>
}

data Look { paint: Paint, roof: Roof, floors: Int, bays: Int, tree_x: Int }

fn choose_look(id: Int) -> Look {
  var rng = random.new(id)
  Look {
    paint: Paint.all[rng.below(Paint.all.size)],
    roof: Roof.all[rng.below(Roof.all.size)],
    floors: 2 + rng.below(4),
    bays: 3 + rng.below(3),
    tree_x: 26 + rng.below(22) + 126 * rng.below(2),
  }
}

fn roof_path(roof: Roof, width: Int) -> Text {
  match roof {
    :gable => "l{width / 2} -12l{width / 2} 12z"
    :flat => "v-4h{width}v4z"
    :mansard => "l7 -9h{width - 14}l7 9z"
  }
}

fn windows_path(look: Look, left: Int, top: Int) -> Text {
  var path = ""
  for floor in 0..look.floors {
    for column in 0..look.bays {
      is_door = floor == look.floors - 1 and column == 0
      if not is_door {
        path.add("M{left + 6 + column * bay} {top + 5 + floor * story}h8v8h-8z")
      }
    }
  }

  path
}
