// The tool that's in hand for working on the mains.
import ../rules/mains { Bore }

pub table Tool | label: Str    | bore: Bore? {
  narrow       | "Narrow pipe" | :narrow
  wide         | "Wide main"   | :wide
  dig          | "Dig up"      | none
}

pub var in_hand = Tool.narrow

pub fn pick_up(chosen: Tool) { @in_hand = chosen }
