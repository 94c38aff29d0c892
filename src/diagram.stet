// Converts between an engine's sets of bits and a position as a caller sees it.
import ./board { Side }
import ./bytecode { Code }
import ./engine { Engine }
import ./places { max_words }
import ./position { Piece, Position, man }
import ./setup { Setup }

pub fn engine_at(code: Code, position: Position) -> Engine {
  var setup = Setup<max_words>.empty()
  for square, piece in position.pieces {
    tag = code.find_tag(piece.kind) else panic("a game has only its variant's pieces")
    setup.put(code.layout.place(square), piece.side, tag)
  }

  Engine.new(code, setup, position.turn)
}

pub fn position_of(code: Code, engine: Engine) -> Position {
  var position = Position { turn: engine.turn() }
  code.layout.playable.for_each(at => {
    if engine.side_at(at) is some(side) {
      position.pieces[code.layout.square(at)] = Piece { side, kind: engine.kind_at(code, at) }
    }
  })

  position
}

// Writes what `Position.fen` would, without taking the time to build a Position.
pub fn fen_of(code: Code, engine: Engine) -> Text {
  var letters = List<Ascii>()
  letters.reserve(64)
  letters.push(engine.turn().title[0])
  for side in Side.all {
    letters.extend([':', side.title[0]])
    for at in code.layout.in_order {
      if engine.side_at(at) != side { continue }
      kind = engine.kind_at(code, at)
      if kind != man { letters.push(kind) }
      code.layout.add_name(at, ',', edit letters)
    }

    if letters.last() == ',' { letters.pop() }
  }

  Text.of(letters)
}
