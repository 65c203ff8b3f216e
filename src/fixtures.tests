// What the tests of several modules start from.
import ./day { Day }
import ./affixes { Home }
import ./directory { Directory }
import ./plan { Country }

pub const home = Home.of(Country { code: "44", trunk: "0", exit: "00" })

// `is_international` is as the option `--international`.
pub fn directory_for(
  plan_text: Str,
  today: Day = 20270101,
  is_international: Bool = false,
) -> Directory {
  {
    parsed = plan.parse(plan_text)
    Directory.from_plan(parsed, today, if is_international { parsed.country } else { none })
  } catch refusal {
    panic("line {refusal.line} of a test's plan is refused: {refusal.reason}")
  }
}
