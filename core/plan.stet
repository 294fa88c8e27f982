// How a fold builds its decision diagrams. No answer depends on this, but their size does.
import ./order { Order }

// `breadth` is how many nodes a diagram may take for each answer, if there's a limit.
pub data Plan { order: Order = Order.declared(), breadth: Size? = none }

// A diagram grew far larger than its answers account for, so another order may suit it better.
pub data TooBroad {}

// Gives up if the nodes so far are too many for the answers so far.
pub fn Plan.check_size(self, nodes: Size, answers: Size) fails TooBroad {
  if @breadth is some(breadth) and nodes / breadth > answers { fail TooBroad {} }
}
