# The staff retirement plan
periods monthly from 2026-01-01

fact salary              # a year's pay
fact share default 3%    # how much of their pay the employee saves
event bonus

rate match_rate    50% from 2026-01-01
                   75% from 2026-07-01
rate saving_limit  24_500 from 2026-01-01

amount gross = prorate(salary / 12) + bonus

contribution saving = gross * at_end(share)
  cap at_end(saving_limit) per year

# The employer matches savings of up to 6% of pay.
contribution match = min(saving, gross * 6%) * prorate(match_rate)
  cap 2_000 per year
