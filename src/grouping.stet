// Sorts cases into groups. The groups are in the order of their first cases, and each keeps its
// cases in order.

import ./attachments { Attachment, Table }
import ./cases { Case, Phase }
import ./patterns { Pattern }
import ./promises { have_same_structure }

// All of an attachment but its values.
type Form = block(Text, Pattern) | table(List<Text>, Size) | whole_table(Table)

pub fn by_structure(cases: [Case]) -> List<List<Case>> {
  claim is_permutation(result.flat_map(group => group), cases)
  claim every group in result {
    group.size > 0 and every case in group { have_same_structure(case, group[0]) }
  }

  claim every later in 0..result.size {
    every earlier in 0..later {
      not have_same_structure(result[later][0], result[earlier][0])
    }
  }

  prove every a in cases {
    every b in cases { (structure(a) == structure(b)) == have_same_structure(a, b) }
  } by {
    structure_tells(a, b)
  }

  groups = cases.group_by(structure)
  proof groups_keep_all(cases, structure, groups)
  groups.values()
}

// Brings together the cases that have the same tags, so that they can share a table of examples.
pub fn gathered_by_tags(cases: [Case]) -> List<Case> {
  claim is_permutation(result, cases)

  groups = cases.group_by(case => case.tags)
  proof groups_keep_all(cases, case => case.tags, groups)
  groups.values().flat_map(group => group)
}

fn structure(case: Case) -> List<(Phase, Pattern, Box<Form>?)> {
  claim result.size == case.steps.size
  claim every at, step in case.steps {
    result[at] == (step.phase, step.pattern, form(step.attachment))
  }

  case.steps.map(step => (step.phase, step.pattern, form(step.attachment)))
}

fn form(attachment: Box<Attachment>?) -> Box<Form>? {
  Box.of(match try attachment {
    :block(block) => :block(block.media_type, block.pattern)
    :table(table) if table.is_whole => :whole_table(table)
    :table(table) => :table(table.headings, table.rows.size)
  })
}

// Any case of a group can stand for the others.
pub proof fn likeness_carries_over(a: Case, b: Case, like_a: Case, like_b: Case) {
  require have_same_structure(a, like_a), have_same_structure(b, like_b)
  claim have_same_structure(a, b) == have_same_structure(like_a, like_b)
}

proof fn structure_tells(a: Case, b: Case) {
  claim (structure(a) == structure(b)) == have_same_structure(a, b)
}

proof fn groups_keep_all<K: Key>(cases: [Case], key: fn(Case) -> K, groups: Map<K, List<Case>>) {
  require every case in cases { groups.has(key(case)) }
  require every name, group in groups { identical(group, cases.filter(case => key(case) == name)) }
  claim is_permutation(groups.values().flat_map(group => group), cases)

  spec joined = groups.values().flat_map(group => group)

  // A count is a sum, and a sum can be added up group by group.
  prove every wanted in joined + cases { joined.count_of(wanted) == cases.count_of(wanted) } by {
    count_is_sum(joined, wanted)
    sum_by_groups(cases, key, groups, case => Int(identical(case, wanted)))
    sum_by_pieces(joined, groups.values(), case => Int(identical(case, wanted)))
    prove groups.values().sum(group => group.sum(case => Int(identical(case, wanted))))
      == groups.entry_list().sum(entry => entry.value.sum(case => Int(identical(case, wanted))))
  }
}

proof fn count_is_sum(cases: [Case], wanted: Case) {
  claim cases.count_of(wanted) == cases.sum(case => Int(identical(case, wanted)))
}
