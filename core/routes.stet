// Finds the alternative that an option leads to. A choice may list thousands of options, so speed
// needs two ways. An edition wants one option, and `position_for` searches for it far sooner than
// `Routes` could be built. Other calls want every option, where searching would cost their square.
import ./meaning { chosen }
import ./part { Alternative }

// Which alternative one option leads to.
pub fn position_for<T: Key + Copy + Owned>(alternatives: [Alternative<T>], option: Str) -> Size {
  require alternatives.size > 0
  claim result == chosen(alternatives, option) and result < alternatives.size

  alternatives.find_where(each => each.options.has(option)) else (alternatives.size - 1)
}

// An index of all the options. One that isn't `listed` leads to the `last` alternative.
pub data Routes { listed: Map<Text, Size>, last: Size }

pub fn Routes.of<T: Key + Copy + Owned>(alternatives: [Alternative<T>]) -> Routes {
  require alternatives.size > 0
  claim every option: Text {
    result.position(option) == chosen(alternatives, option)
      and result.position(option) < alternatives.size
  }

  var listed = Map<Text, Size>()
  for at, alternative in alternatives {
    invariant every option: Text {
      listed.get(option) == alternatives[..at].find_where(each => each.options.has(option))
    }

    spec before = listed
    for count, option in alternative.options {
      invariant every other: Text {
        listed.get(other)
          == if before.has(other) or not alternative.options[..count].has(other) {
            before.get(other)
          } else {
            some(at)
          }
      }

      _ = listed.get_or_insert(option, at)
    }
  }

  Routes { listed, last: alternatives.size - 1 }
}

// Which alternative an option leads to.
pub fn Routes.position(self, option: Str) -> Size { @listed.get(option) else @last }
