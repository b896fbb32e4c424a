// Real languages' rules, for other tests to use.
import ../evaluator { SearchLimit }
import ../survey { FormCount, Survey }

pub const polish = "n==1 ? 0 : n%10>=2 && n%10<=4 && (n%100<10 || n%100>=20) ? 1 : 2"

pub const russian =
  "n%10==1 && n%100!=11 ? 0 : n%10>=2 && n%10<=4 && (n%100<10 || n%100>=20) ? 1 : 2"

pub const arabic = "n==0 ? 0 : n==1 ? 1 : n==2 ? 2 : n%100>=3 && n%100<=10 ? 3 : n%100>=11 ? 4 : 5"
pub const french = "n==0 || n==1 ? 0 : n%1000000==0 ? 1 : 2"

pub fn surveyed(rule: Str, form_count: FormCount, limit: SearchLimit = 1000) -> Survey {
  Survey.of(evaluator.answers_up_to(rule, limit), form_count)
}
