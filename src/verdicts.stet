// The verdicts that the teacher gives to `rule`, and which forms she may give them on.
import cli
import ./comparison { Cell }
import ./rulings { Ruling, Rulings, Verdict }
import ./slots { Slot }
import ./spelling

pub data Verdicts {
  right: List<Text>,  // a form that's correct
  wrong: List<Text>,  // a form that isn't
  overrule: Bool,     // allow forms that aren't disputed
} where right.size + wrong.size > 0, "give a form with --right or --wrong"

pub Verdicts is cli.Cli { right as "--right FORM", wrong as "--wrong FORM" }

pub spec fn Verdicts.gives(self, ruling: Ruling) -> Bool {
  match ruling.verdict {
    :right => @right.any(typed => spelling.for_matching(typed) == ruling.form)
    :wrong => @wrong.any(typed => spelling.for_matching(typed) == ruling.form)
  }
}

// Returns a ruling for each form that she typed, with the right ones first.
pub fn Verdicts.as_rulings(self, noun: Str, slot: Slot) -> List<Ruling> {
  claim every ruling: Ruling {
    result.has(ruling) == (ruling.noun == noun and ruling.slot == slot and @gives(ruling))
  }

  rulings_on(noun, slot, @right, :right) + rulings_on(noun, slot, @wrong, :wrong)
}

fn rulings_on(noun: Str, slot: Slot, typed: [Text], verdict: Verdict) -> List<Ruling> {
  typed.map(form => Ruling { noun, slot, form: spelling.for_matching(form), verdict })
}

// The teacher may rule on a form that's disputed or has a ruling. When she overrules, she may also
// rule on one that both sides give, and rule any word right.
pub spec fn is_allowed(ruling: Ruling, cell: Cell, earlier: Rulings, overrule: Bool) -> Bool {
  by_rules = cell.rules_give(ruling.form)
  by_old_module = cell.by_old_module.has(ruling.form)
  by_rules != by_old_module
    or earlier.verdict(ruling.noun, cell.slot, ruling.form) is not none
    or (overrule and by_rules and by_old_module)
    or (overrule and ruling.verdict == :right and spelling.is_word(ruling.form))
}

// Says why this ruling, which is one of those that were typed, can't be made.
pub fn objection(
  ruling: Ruling,
  typed: [Ruling],
  cell: Cell,
  earlier: Rulings,
  overrule: Bool,
) -> Text? {
  claim (result is none)
    == (is_allowed(ruling, cell, earlier, overrule)
      and typed.all(other => other.form != ruling.form or other.verdict == ruling.verdict))

  form = ruling.form
  place = "the {ruling.slot.name()} of {ruling.noun}"
  is_contradicted = typed.any(other => other.form == form and other.verdict != ruling.verdict)
  can_overrule = may_overrule(cell, form, ruling.verdict)
  if may_rule_on(ruling.noun, cell, form, earlier) or (overrule and can_overrule) {
    return if is_contradicted { "{form} can't be both right and wrong" } else { none }
  }

  if not overrule {
    would_help = can_overrule and not is_contradicted
    hint = if would_help { "; add --overrule to rule on it anyway" } else { "" }
    return "{form} isn't disputed in {place}{hint}"
  }

  match ruling.verdict {
    :right => "\"{form}\" isn't one word of the letters a to z, å, ä and ö"
    :wrong => "neither side gives {form} in {place}, and it has no ruling"
  }
}

// The teacher may rule on a disputed form, or change a ruling. Anything else is likely a typing
// slip.
fn may_rule_on(word: Str, cell: Cell, form: Str, rulings: Rulings) -> Bool {
  cell.disputed().has(form) or rulings.verdict(word, cell.slot, form) is not none
}

// When she overrules, she may also rule on any form that a side gives, and supply a word of her
// own.
fn may_overrule(cell: Cell, form: Str, verdict: Verdict) -> Bool {
  cell.rules_give(form)
    or cell.by_old_module.has(form)
    or (verdict is :right and spelling.is_word(form))
}
