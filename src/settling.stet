// Completes one outgoing declaration against the stock, or refuses it.
import time { Date }
import ./accounting {
  Assembly, accounts_for, accounts_for_item, counted_by, empties_older, lot_of, of_item,
  takes_oldest_first,
}
import ./counting { recipes_for }
import ./covering { asking_of, can_cover, can_supply, may_not_convert, needed }
import ./declarations { Declaration, Entry }
import ./goods { Cause, Gap, ItemNumber, Lot, Need, Ware, quantity_text, tallied, total }
import ./recipes { RecipeBook }
import ./stock { Draft, Misfit, Stock, WriteOff, ware_taken }
import ./tracing { Tracing }
import ./wrong_lines

pub data Refused { declaration: Declaration, reasons: List<Reason> }

pub data Reason { item: ItemNumber, gap: Gap, taker: Taker? = none }

// A later declaration whose W lines have taken some of what's lacking.
pub data Taker { number: Text, date: Date }

pub Reason is Shown {
  fn text(self) -> Text {
    text = "item {@item}: {@gap.reason}"
    taker = @taker else return text
    "{text}; {taker.number} of {taker.date} has taken some"
  }
}

// Says that the first reason is true. The others may only follow from it.
pub spec fn is_justified(
  book: RecipeBook,
  stock: Stock,
  declaration: Declaration,
  reasons: [Reason],
) -> Bool {
  first = reasons.first() else return false
  entries = declaration.items.map(item => item.entry)
  match first.gap.cause {
    :too_little(_) | :wrong_line => not can_cover(book, Draft.new(stock, declaration.date), entries)
    :conversion => any entry in entries {
      entry.number == first.item
        and may_not_convert(
          counted_by(book, stock.lines, declaration.date, entry),
          stock,
          declaration.date,
          entry,
        )
    }
  }
}

// Completes the declaration, or says why it can't.
pub fn settle(edit stock: Stock, book: RecipeBook, take declaration: Declaration) -> Refused? {
  // A declaration that's refused uses no stock.
  claim if result is some(refusal) {
    identical(stock, old stock) and refusal.declaration == old declaration
  }

  claim stock.lines == old stock.lines
  claim if result is none {
    stock.completed.last() is some(done)
      and stock.completed == old stock.completed + [done]
      and done.declaration == old declaration
      and accounts_for(book, stock.lines, done.declaration, done.write_offs)
      and takes_oldest_first(old stock, done.declaration, done.write_offs)
  }

  claim if result is some(refusal) {
    is_justified(book, old stock, refusal.declaration, refusal.reasons)
  }

  match take plan(stock, book, declaration) {
    :uncovered(reasons) => Refused { declaration, reasons }
    :covered(write_offs) => {
      stock.complete(declaration, write_offs) catch _ {
        // So a declaration that's covered is completed.
        prove false
        panic("a draft's write-offs fit its stock")
      }

      none
    }
  }
}

type Plan = covered(List<WriteOff>) | uncovered(List<Reason>)

fn plan(stock: Stock, book: RecipeBook, declaration: Declaration) -> Plan {
  claim if result is :covered(write_offs) {
    stock.has_room(write_offs, declaration.date)
      and accounts_for(book, stock.lines, declaration, write_offs)
      and takes_oldest_first(stock, declaration, write_offs)
  }

  claim if result is :uncovered(reasons) { is_justified(book, stock, declaration, reasons) }

  var draft = Draft.new(stock, declaration.date), reasons = List<Reason>()
  entries = in_serving_order(declaration)
  spec is_coverable = can_cover(book, draft, declaration.items.map(item => item.entry))
  proof covering.order_is_ignored(book, draft, declaration.items.map(item => item.entry), entries)
  for at, entry in entries {
    invariant if reasons.is_empty() and is_coverable { can_cover(book, draft, entries[at..]) }
    invariant reasons.is_empty() or is_justified(book, stock, declaration, reasons)
    invariant identical(draft.stock, stock) and draft.date == declaration.date
    invariant if reasons.is_empty() {
      every done in entries[..at] {
        accounts_for_item(
          counted_by(book, stock.lines, declaration.date, done),
          stock.lines,
          done,
          of_item(draft.write_offs, done.number),
        )
      }
    }

    invariant if reasons.is_empty() {
      every each in draft.write_offs {
        any done in 0..at { entries[done].number == each.item }
      }
    }

    invariant if reasons.is_empty() {
      every done in entries[..at] {
        done.source is not none or every each in draft.write_offs {
          each.item != done.number or empties_older(stock, draft.write_offs, each.line)
        }
      }
    }

    spec before = draft.write_offs
    cover(edit draft, book, entry, proof_only(entries[at + 1..])) catch gap {
      reasons.push(Reason { item: entry.number, gap })
    }

    prove if reasons.is_empty() {
      accounts_for_item(
        counted_by(book, stock.lines, declaration.date, entry),
        stock.lines,
        entry,
        of_item(draft.write_offs, entry.number),
      )
        and every other: ItemNumber {
          other == entry.number or of_item(draft.write_offs, other) == of_item(before, other)
        }
    } by {
      accounting.adds_to_one_item(before, draft.write_offs[before.size..], entry.number)
    }
  }

  if reasons.is_empty() { :covered(draft.write_offs) } else { :uncovered(reasons) }
}

// Items that name a line go first, or another item could empty it when others would have done.
fn in_serving_order(declaration: Declaration) -> List<Entry> {
  claim is_permutation(result, declaration.items.map(item => item.entry))
  claim every later, entry in result {
    every at in 0..later {
      result[at].number != entry.number and (result[at].source is not none or entry.source is none)
    }
  }

  var entries = declaration.items.map(item => item.entry)
  entries.sort_by(entry => entry.source is none)
  entries
}

// `later` is the items that are still to be served.
fn cover(edit draft: Draft, book: RecipeBook, entry: Entry, later: ProofOnly<List<Entry>>) {
  proved require entry.source is not none or every other in later { other.source is none }
  spec lines = (old draft).stock.lines
  spec counted = counted_by(book, lines, (old draft).date, entry)
  spec start = (old draft).write_offs.size
  claim identical(draft.stock, old draft.stock) and draft.date == old draft.date
  claim if succeeds {
    start <= draft.write_offs.size
      and draft.write_offs[..start] == old draft.write_offs
      and (every at in start..draft.write_offs.size { draft.write_offs[at].item == entry.number })
      and accounts_for_item(counted, lines, entry, draft.write_offs[start..])
  }

  claim if succeeds and entry.source is none {
    every at in start..draft.write_offs.size {
      empties_older(draft.stock, draft.write_offs, draft.write_offs[at].line)
    }
  }

  // Serving this item never uses up what would have covered the others.
  spec is_coverable = can_cover(book, old draft, [entry] + later)
  claim if is_coverable and succeeds { can_cover(book, draft, later) }
  claim if fails gap {
    match gap.cause {
      :too_little(_) | :wrong_line => not is_coverable
      :conversion => may_not_convert(counted, draft.stock, draft.date, entry)
    }
  }

  recipes = recipes_for(book, draft.stock, draft.date, entry)
  need = recipes.unpack(entry.need())
  spec asking = asking_of(book, draft)
  spec var assembly = Assembly { kits: [] }
  if entry.source is some(name) {
    proof covering.first_fits(book, draft, entry, later, name)
    line = draft.stock.find(name)
      else fail Gap { cause: :wrong_line, reason: wrong_lines.missing(name) }
    draft.take_from(entry.number, need, line) catch misfit {
      cause: Cause = if misfit.reason is :overdrawn {
        :too_little(:line(line))
      } else {
        :wrong_line
      }

      fail Gap { cause, reason: explain(draft, need, misfit) }
    }

    proof covering.naming_is_safe(book, old draft, entry, later, draft)
    proof accounting.is_witness(recipes, lines, entry, draft.write_offs[start..], assembly)
    return
  }

  spec var wants = asking.lots([entry] + later)
  var tracing = Tracing.new(need)
  while tracing.next(recipes) is some(wanted) {
    invariant identical(draft.stock, old draft.stock) and draft.date == old draft.date
    invariant start <= draft.write_offs.size and draft.write_offs[..start] == old draft.write_offs
    invariant every at in start..draft.write_offs.size { draft.write_offs[at].item == entry.number }
    invariant every at in start..draft.write_offs.size {
      empties_older(draft.stock, draft.write_offs, draft.write_offs[at].line)
    }

    invariant assembly.is_exact(recipes)
    invariant every ware: Ware {
      needed(recipes, entry, assembly, ware) >= tallied(tracing.owed, ware)
    }

    invariant every ware: Ware {
      ware_taken(lines, draft.write_offs, ware)
          - ware_taken(lines, old draft.write_offs, ware)
          + tallied(tracing.owed, ware)
        == lot_of(recipes, entry).count_of(ware) + assembly.consumes(recipes, ware)
    }

    invariant if is_coverable { can_supply(recipes, draft, wants) }
    invariant every ware: Ware {
      total(wants, ware) == tallied(tracing.owed, ware) + total(asking.lots(later), ware)
    }

    spec before = draft
    proof covering.snags(recipes, draft.stock, draft.date, entry, assembly, wanted.lot())
    missing = draft.take_oldest(entry.number, wanted) catch misfit {
      fail Gap { cause: :conversion, reason: explain(draft, wanted, misfit) }
    }

    spec rest = wants + [Lot { ware: wanted.ware(), count: missing.units - wanted.quantity.units }]
    proof covering.taking_is_safe(recipes, before, wants, draft, rest)
    spec wants = rest
    if missing == 0 { continue }
    spec kits = Need { ..wanted, quantity: missing }.lot()
    proof covering.are_not_negative(asking, later, wanted.ware())
    proof covering.assembling_is_safe(recipes, draft, wants, kits)
    spec wants = covering.after_assembling(recipes, wants, kits)
    proof covering.assembling_snags(recipes, draft.stock, draft.date, entry, assembly, kits)
    spec assembly = Assembly { kits: assembly.kits + [kits] }
    tracing.fall_back(recipes, wanted, missing)
  }

  proof covering.taking_is_safe(recipes, draft, wants, draft, asking.lots(later))
  proof accounting.is_witness(recipes, lines, entry, draft.write_offs[start..], assembly)
}

fn explain(draft: Draft, need: Need, misfit: Misfit) -> Text {
  line = draft.stock.lines[misfit.line]
  left = draft.left(misfit.line)
  match misfit.reason {
    :not_arrived => wrong_lines.not_arrived(line)
    :other_goods => wrong_lines.other_goods(line, need.goods)
    :other_unit => "{line.name} is in {line.unit}, which no recipe converts to or from {need.unit}"
    :overdrawn => "needs {quantity_text(need.quantity)} {need.unit} from {line.name}, "
      + "which has {quantity_text(left.quantity)} {line.unit} left"
  }
}
