// Words the findings for the person who has to mend the layout.
import ./check { Findings }

pub fn each_line<E>(findings: Findings, print: fn(Str) fails E) { print(summary(findings)) }

fn summary(findings: Findings) -> Text {
  triangles = findings.triangle_count.with_noun("triangle", "triangles")
  islands = findings.island_count.with_noun("island", "islands")
  "{triangles} in {islands}"
}
