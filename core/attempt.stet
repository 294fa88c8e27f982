// A diagram's size depends on the order that it asks in, and a bad order can take exponential room.
// So a search tries a few orders in limited room, and gives them more until one of them fits.
import ./order { Order }

// The first room has enough nodes for any small diagram, and a few for each one that's expected.
const spare_nodes = 256
const nodes_per_expected = 8

// Each round has this many times the room of the last, so little time goes to those that fail.
const growth = 8

// How many nodes a diagram may take for each of its answers.
pub type Room { nodes_per_answer: Size }

// The room to start with, where an order that suits takes about this many nodes for each answer.
pub fn Room.expecting(nodes: Size) -> Room {
  Room { nodes_per_answer: spare_nodes + nodes_per_expected * nodes }
}

pub fn Room.grow(edit self) { @nodes_per_answer *= growth }

// One try at building a diagram. It needs no limit on its `room` if there's no other order to try.
pub data Attempt { order: Order, room: Room? = none }

// A diagram grew far larger than its answers account for, so another order may suit it better.
pub data TooBroad {}

// Gives up if the nodes so far are too many for the answers so far.
pub fn Attempt.check_size(self, nodes: Size, answers: Size) fails TooBroad {
  if @room is some(room) and nodes / room.nodes_per_answer > answers { fail TooBroad {} }
}
