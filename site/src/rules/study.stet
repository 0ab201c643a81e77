// All that's worked out from one notebook, for the charts and tables to share.
import ./entries { Evidence }
import ./missed { ReadGap }
import ./notebook { Notebook }
import ./pattern { Pattern }
import ./score { Score }

pub data Study { evidence: Evidence, pattern: Pattern, gaps: List<ReadGap>, scores: List<Score> }

pub fn Study.of(notebook: Notebook) -> Study {
  evidence = notebook.evidence()
  pattern = Pattern.learn(evidence)
  Study {
    gaps: missed.read_all(evidence, pattern),
    scores: score.all(notebook.lines, evidence),
    evidence,
    pattern,
  }
}

pub fn Study.missed(self) -> List<Int> { @gaps.flat_map(gap => gap.missed()) }
