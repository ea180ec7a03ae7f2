// Regulations that `model.random_world` once drew, each of a kind that it seldom does. They're
// written out in full, so that they outlast any change to it.
import ./model { Amount, Case, Condition, Name, Rule, World }

// A label is the name of the value that it defines, and a digit.
fn rule(
  label: Str,
  first: Int,
  last: Int,
  overrides: Str,
  condition: Condition,
  amount: Amount,
) -> Rule {
  defines = Name.from_name(label[..label.size - 1]) else panic("a label begins with its value")
  names = overrides.words().map(named => "{named}")
  Rule { label, first, last, names, condition, defines, amount }
}

// rate0 and rate2 are each amended twice, and only tell later.
pub const amended_twice = World {
  case: Case { member: false, boats: 2 },
  file: [
    rule("fee2", 6, 9, "fee0 fee1", :always, :boats),
    rule("rate0", 7, 8, "", :always, :days),
    rule("rate2", 1, 6, "rate0", :either(:since(8), :before(4)), :fixed(0)),
    rule("rate2", 8, 11, "rate0 rate1", :both(:member, :before(2)), :sum(:base, :base)),
    rule("rate0", 2, 2, "", :always, :less(:base, 1)),
    rule("base0", 2, 9, "", :always, :fixed(0)),
    rule("rate0", 3, 6, "", :always, :fixed(2)),
    rule("fee1", 1, 8, "fee0", :either(:since(2), :holds), :less(:rate, 0)),
    rule("fee3", 2, 5, "fee1 fee2", :both(:above(:rate, 0), :holds), :less(:rate, 0)),
    rule("rate1", 2, 6, "rate0", :only(:above(:base, 0)), :days),
    rule("fee2", 2, 5, "fee1", :only(:holds), :fixed(1)),
    rule("rate1", 8, 11, "", :only(:above(:base, 0)), :boats),
    rule("fee0", 2, 8, "", :always, :days),
    rule("rate2", 7, 7, "rate0 rate1", :always, :fixed(2)),
    rule("fee3", 6, 9, "fee0 fee1 fee2", :either(:above(:rate, 0), :above(:base, 1)), :fixed(0)),
  ],
}

// A sooner amendment would do for a list, but not along with the others of its time.
pub const sooner_rival = World {
  case: Case { member: none, boats: 1 },
  file: [
    rule("base1", 1, 3, "base0", :either(:before(6), :since(8)), :fixed(0)),
    rule("fee5", 4, 10, "", :otherwise, :fixed(0)),
    rule("rate0", 8, 12, "", :always, :less(:base, 0)),
    rule("base2", 4, 8, "base0 base1", :only(:before(8)), :fixed(2)),
    rule("base0", 7, 13, "", :otherwise, :fixed(2)),
    rule("fee5", 1, 3, "fee1 fee2", :either(:since(8), :since(7)), :less(:base, 1)),
    rule("fee1", 2, 9, "fee0", :only(:above(:base, 0)), :days),
    rule("fee0", 2, 4, "", :always, :less(:base, 1)),
    rule("rate2", 2, 5, "rate0 rate1", :both(:before(7), :since(4)), :less(:base, 1)),
    rule("fee3", 7, 9, "fee0 fee1", :only(:member), :less(:base, 0)),
    rule("fee3", 2, 6, "fee0 fee1 fee2", :only(:above(:rate, 1)), :days),
    rule("fee4", 7, 7, "fee0 fee1 fee2 fee3", :both(:holds, :above(:rate, 0)), :days),
    rule("rate1", 6, 13, "rate0", :only(:before(8)), :less(:base, 0)),
    rule("base2", 1, 3, "base1", :either(:since(7), :before(7)), :boats),
    rule("fee2", 1, 3, "", :otherwise, :fixed(2)),
    rule("rate0", 4, 7, "", :otherwise, :less(:base, 0)),
    rule("rate1", 1, 5, "rate0", :only(:member), :fixed(0)),
    rule("base0", 6, 6, "", :always, :fixed(0)),
    rule("fee2", 5, 12, "fee0 fee1", :always, :fixed(0)),
    rule("base0", 1, 5, "", :otherwise, :fixed(0)),
    rule("base1", 7, 10, "base0", :only(:member), :fixed(1)),
    rule("fee0", 5, 10, "", :only(:member), :less(:rate, 0)),
    rule("rate2", 7, 9, "rate0", :only(:before(6)), :less(:base, 0)),
    rule("fee4", 2, 6, "fee0 fee1 fee2 fee3", :only(:member), :days),
    rule("base1", 4, 6, "base0", :both(:holds, :since(2)), :fixed(2)),
    rule("rate0", 2, 3, "", :otherwise, :fixed(2)),
    rule("fee3", 1, 1, "fee0 fee1", :only(:member), :less(:base, 0)),
  ],
}

// Two repealed paragraphs would only bring a change on its day together.
pub const repealed_pair = World {
  case: Case { member: none, boats: 2 },
  file: [
    rule("rate1", 3, 4, "rate0", :only(:not_holds), :fixed(2)),
    rule("base2", 2, 2, "", :otherwise, :fixed(2)),
    rule("rate1", 7, 7, "rate0", :either(:not_holds, :above(:base, 1)), :less(:base, 0)),
    rule("base1", 6, 6, "", :otherwise, :less(:fee, 0)),
    rule("rate1", 8, 8, "rate0", :only(:before(8)), :less(:base, 1)),
    rule("fee3", 1, 2, "fee1 fee2", :only(:holds), :fixed(1)),
    rule("base1", 3, 4, "", :both(:holds, :above(:fee, 0)), :sum(:fee, :fee)),
    rule("fee2", 8, 12, "", :otherwise, :fixed(1)),
    rule("fee3", 4, 6, "fee0 fee1 fee2", :both(:before(3), :member), :fixed(1)),
    rule("fee1", 1, 2, "fee0", :only(:before(4)), :fixed(1)),
    rule("fee2", 3, 6, "fee1", :both(:holds, :holds), :fixed(2)),
    rule("fee0", 2, 8, "", :always, :fixed(1)),
    rule("fee1", 7, 9, "fee0", :either(:since(8), :since(8)), :fixed(2)),
    rule("fee4", 2, 2, "fee0 fee2", :only(:before(7)), :sum(:rate, :base)),
    rule("fee4", 7, 9, "fee0 fee1 fee3", :only(:before(8)), :fixed(0)),
    rule("fee2", 2, 2, "fee0 fee1", :both(:before(4), :holds), :fixed(0)),
    rule("base0", 1, 2, "", :only(:member), :fixed(1)),
    rule("rate1", 6, 6, "", :otherwise, :fixed(1)),
    rule("fee3", 8, 8, "fee0 fee2", :always, :fixed(2)),
    rule("base0", 7, 12, "", :otherwise, :fixed(0)),
    rule("base0", 3, 6, "", :always, :less(:fee, 0)),
    rule("base2", 3, 5, "base0 base1", :either(:before(6), :holds), :less(:fee, 1)),
    rule("base2", 6, 6, "base0", :always, :boats),
    rule("base1", 2, 2, "", :both(:since(4), :before(3)), :fixed(1)),
    rule("base2", 7, 9, "base0", :only(:member), :fixed(0)),
    rule("rate0", 7, 14, "", :otherwise, :less(:base, 1)),
    rule("base1", 7, 8, "base0", :only(:member), :fixed(2)),
    rule("rate0", 2, 6, "", :always, :fixed(1)),
    rule("fee1", 5, 6, "fee0", :both(:before(6), :not_holds), :fixed(1)),
    rule("fee1", 3, 4, "", :otherwise, :fixed(0)),
    rule("fee4", 3, 6, "fee0 fee1 fee3", :only(:member), :fixed(2)),
    rule("rate1", 2, 2, "rate0", :both(:since(7), :since(7)), :boats),
    rule("fee3", 3, 3, "fee0 fee1 fee2", :only(:member), :days),
  ],
}

// A result comes and goes unseen on day 6, the eve of an amendment.
pub const unseen_eve = World {
  case: Case { member: none, boats: none },
  file: [
    rule("rate0", 2, 3, "", :always, :boats),
    rule("base0", 5, 9, "", :always, :fixed(0)),
    rule("base1", 4, 9, "base0", :only(:since(7)), :fixed(2)),
    rule("fee1", 1, 6, "fee0", :both(:before(6), :holds), :fixed(2)),
    rule("fee1", 7, 9, "", :always, :sum(:rate, :base)),
    rule("base2", 7, 12, "", :either(:since(7), :not_holds), :fixed(2)),
    rule("rate0", 4, 10, "", :always, :less(:base, 0)),
    rule("base0", 1, 3, "", :always, :days),
    rule("rate1", 2, 4, "rate0", :either(:since(6), :above(:base, 1)), :days),
    rule("fee0", 2, 3, "", :always, :fixed(1)),
    rule("base2", 2, 6, "base0 base1", :both(:not_holds, :since(2)), :fixed(0)),
    rule("rate1", 5, 10, "rate0", :only(:before(7)), :sum(:base, :base)),
    rule("fee0", 4, 10, "", :always, :less(:rate, 0)),
    rule("base1", 2, 3, "base0", :either(:since(6), :not_holds), :fixed(2)),
  ],
}

// One list follows the last change, and another is needed for the last day.
pub const two_closing_lists = World {
  case: Case { member: true, boats: 1 },
  file: [
    rule("rate0", 1, 3, "", :always, :fixed(0)),
    rule("rate0", 7, 9, "", :always, :fixed(0)),
    rule("rate2", 6, 12, "rate0 rate1", :only(:before(2)), :less(:base, 0)),
    rule("fee5", 7, 9, "fee0 fee1 fee2 fee3 fee4", :only(:holds), :sum(:rate, :base)),
    rule("base0", 2, 9, "", :always, :fixed(1)),
    rule("rate1", 2, 4, "rate0", :always, :less(:base, 0)),
    rule("base2", 7, 8, "base0", :always, :fixed(2)),
    rule("fee2", 8, 9, "fee0", :both(:not_holds, :not_holds), :less(:rate, 1)),
    rule("fee1", 8, 12, "fee0", :always, :fixed(1)),
    rule("base2", 2, 5, "base0 base1", :both(:before(4), :since(7)), :fixed(1)),
    rule("rate2", 1, 5, "rate0 rate1", :both(:member, :since(4)), :less(:base, 0)),
    rule("fee3", 2, 4, "fee0 fee1 fee2", :always, :less(:rate, 0)),
    rule("fee4", 1, 2, "fee0 fee2 fee3", :only(:before(2)), :fixed(1)),
    rule("rate0", 4, 6, "", :always, :sum(:base, :base)),
    rule("base1", 7, 14, "", :only(:before(7)), :fixed(0)),
    rule("fee5", 2, 6, "fee0 fee1 fee2 fee3 fee4", :either(:before(3), :since(8)), :less(:base, 1)),
    rule("fee0", 2, 4, "", :always, :boats),
    rule("fee2", 2, 5, "fee0 fee1", :only(:not_holds), :less(:rate, 0)),
    rule("fee4", 4, 10, "fee1 fee3", :either(:not_holds, :not_holds), :sum(:rate, :base)),
    rule("fee1", 6, 6, "fee0", :only(:not_holds), :days),
    rule("base1", 2, 5, "", :only(:holds), :days),
    rule("rate1", 5, 12, "rate0", :both(:holds, :before(7)), :days),
    rule("fee2", 6, 6, "fee0", :either(:above(:rate, 0), :since(8)), :sum(:rate, :base)),
    rule("fee3", 5, 10, "fee0 fee2", :only(:above(:rate, 1)), :fixed(2)),
    rule("fee1", 1, 5, "fee0", :either(:not_holds, :above(:rate, 0)), :less(:rate, 1)),
    rule("fee0", 6, 12, "", :always, :less(:rate, 1)),
  ],
}
