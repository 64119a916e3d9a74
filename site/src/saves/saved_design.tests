import ../rules/editing { Edit, edited }
import ../rules/samples { for_15, largest, next_door }

fn read(text: Str) -> SavedDesign { SavedDesign.salvage(text) else panic("nothing was salvaged") }

test "a design comes back whole from its saved text, finished or not" {
  design = each(Design.blank(), next_door(for_15), largest("<\"雪\\"))
  saved = read(json.encode(SavedDesign.of(design)))
  expect saved.restore() == design and saved.is_whole()
}

test "damage costs a design just the damaged part, and what stood on it" {
  design = next_door(for_15, parcels: "1A/g 1A")
  second = Edit.batch([design.parcels[1]])
  (good, bad, cost) = each(
    (`"Next Door"`, "7", Edit.rename(untitled)),
    (`"Next Door"`, `""`, Edit.rename(untitled)),
    (`"width":6`, `"width":17`, Edit.resize(6, 3)),
    (`"height":3,`, "", Edit.resize(6, 3)),
    (`"stock":["red"]`, `"stock":["pink","gold"]`, Edit.stock([:gold])),
    (`"green"`, `"pink"`, second),
    (`"green"`, `"red","red","red","red","red","red"`, second),
    (`"door":"a"`, `"door":"z"`, Edit.dig([Cell { x: 5, y: 1 }])),
    (`"chute":1`, `"chute":9`, Edit.erase([Cell { x: 0, y: 1 }])),
    (`"x":5,"y":2`, `"x":9223372036854775807,"y":2`, Edit.dig([Cell { x: 5, y: 2 }])),
    (`"unwrapper"`, `"catapult"`, Edit.erase([Cell { x: 3, y: 1 }])),
  )

  saved = read(json.encode(SavedDesign.of(design)).replace(good, bad))
  expect saved.restore() == edited(design, cost) and not saved.is_whole()
}

test "a design of which nothing can be read starts empty" {
  saved = read(each("nonsense", "", "null", "[]", `{}`))
  expect saved.restore() == Design.of(Sketch { title: untitled, width: 3, height: 3 })
  expect not saved.is_whole()
}
