// What an arrow does at each side of a group or an item, once nothing within it lies that way.

import ./geometry { Direction }

pub type Edge<Id: Key + Copy + Owned> = leave | stop | wrap | go_to(Id)

pub data Edges<Id: Key + Copy + Owned> {
  left: Edge<Id> = :leave,
  right: Edge<Id> = :leave,
  up: Edge<Id> = :leave,
  down: Edge<Id> = :leave,
}

pub fn Edges.toward(self, direction: Direction) -> Edge<Id> {
  match direction {
    :left => @left
    :right => @right
    :up => @up
    :down => @down
  }
}

pub fn Edges.replacing(self, direction: Direction, edge: Edge<Id>) -> Edges<Id> {
  claim every side: Direction {
    result.toward(side) == if side == direction { edge } else { @toward(side) }
  }

  match direction {
    :left => Edges { ..self, left: edge }
    :right => Edges { ..self, right: edge }
    :up => Edges { ..self, up: edge }
    :down => Edges { ..self, down: edge }
  }
}
