// Shares out the work of explaining the writers, and chooses the evidence for each.
import ./evidence { Atlas, Evidence }
import ./explainer { Explainer }
import ./program { Program, Subject }
import ./writers { Writer }

// Writers are explained in groups, which share nothing. The groups affect which chains are found,
// so they mustn't depend on the number of threads.
const most_groups = 4
const smallest_group = 256

pub inline fn divide(shown: [Writer]) -> List<[Writer]> {
  shown.chunks(max(shown.size.ceil_div(most_groups), smallest_group)).list()
}

// Returns an explainer for each group, which knows the steps for its writers' first stores.
// `bypass` is the evidence that needs no skipped line, if there are any to avoid.
pub fn explainers_for(
  program: Program,
  take whole: Evidence,
  take bypass: Evidence?,
  subject: Subject,
  groups: [[Writer]],
) -> List<Explainer> uses nothing {
  claim every one in result { one.subject == subject }

  var explainers = groups.map(_ => Explainer.new(subject))
  match take bypass {
    none => explain_by(program, whole, subject, groups, _ => true, edit explainers)
    some(clear) => {
      // Those that need no skipped line come first, so that they can't share a step that cites one.
      explain_by(
        program,
        clear,
        subject,
        groups,
        writer => not writer.needs_skipped,
        edit explainers,
      )
      explain_by(program, whole, subject, groups, writer => writer.needs_skipped, edit explainers)
    }
  }

  explainers
}

// Has each explainer work out the steps for some of the writers in its group.
fn explain_by(
  program: Program,
  take chosen: Evidence,
  subject: Subject,
  groups: [[Writer]],
  is_wanted: fn(Writer) -> Bool,
  edit explainers: [Explainer],
) {
  stores = groups.map(group => group.filter(is_wanted).map(writer => writer.stores[0]))
  if stores.all(own => own.is_empty()) { return }

  atlas = Atlas.new(program, chosen, subject.object)
  explainers.parallel_each((at, edit one) => one.add(program, atlas, stores[at]))
}
