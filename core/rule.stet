// Rules between dimensions, which say that some combinations of options aren't editions.
import ./space { Selection }

// Forbids each combination that `selection` allows, unless there's a `required` that allows it too.
pub data Rule { name: Text, selection: Selection, required: Selection? = none }

// Every pick that the rule names.
pub fn Rule.picks(self) -> Selection { @selection + (@required else []) }
