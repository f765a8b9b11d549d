import ./census
import ./tally { Survey }

fn groups_of(names: [Text], part_count: Int = 1) -> List<TieGroup> {
  survey = Survey { depth: :groups }
  summaries = census.of_bytes(names.join("\n"), survey, part_count)
  var known = Map<Text, u32>()
  ids = summaries.map(summary => {
    (summary.words.list() + summary.languages.list()).map(
      text => known.get_or_insert(text, u32(known.size))
    )
  })

  tie_groups_of(summaries, ids).groups
}

fn leaders_of(name: Text) -> List<u32>? { groups_of([name]).first()?.leaders }

test "a word repeats in any case, and a language only exactly" {
  expect leaders_of("Elf/x/ELF_2_elf.mesh") == [0, 1, 0, 0]
  expect leaders_of("pt-BR/a/en/b_pt-BR.wav") == [0, 1, 2, 3, 0]
  for name in ["EN/a_en.wav", "pt/a_pt-BR.wav", "en_x/a_en.wav", "7/a7.wav", "wav/a.wav", "é/É"] {
    expect leaders_of(name) is none
  }
}

test "a name's first nine ties are tied at all their places, and no others are" {
  expect leaders_of("a_b_c_d_e_f_g_h_i_j/j_i_a_a") == [0, 1, 2, 3, 4, 5, 6, 7, 8, 9, 9, 8, 0, 0]
  expect leaders_of("a_b_c_d_e_f_g_h_i_j/j_i_h_g_f_e_d_c_b_a_a")
    == [0, 1, 2, 3, 4, 5, 6, 7, 8, 9, 10, 8, 7, 6, 5, 4, 3, 2, 1, 0, 0]
}

test "names are grouped by their layout and their repeats, in the order that they're first seen" {
  names: List<Text> = ["x/a_b", "a/b_b", "a/a_b", "c/c_d", "a/a_a", "c/c_b.png", "c/d_d", "a/a_d"]
  groups = groups_of(names, each(1, 2, 5))
  expect groups.map(group => group.leaders) == [[0, 1, 1], [0, 0, 2], [0, 0, 0], [0, 0, 2]]
  expect groups.map(group => group.texts.map(texts => Int(texts.size)))
    == [[2, 2, 0], [2, 0, 2], [1, 0, 0], [1, 0, 1]]
}
