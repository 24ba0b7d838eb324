{"period":{"first":"2026-01-01","last":"2026-01-31"},"contributions":["saving","match"],"postings":[{"account":{"employee":"Ann","period_end":"2026-01-31","contribution":"saving"},"amount":900.00},{"account":{"employee":"Ann","period_end":"2026-01-31","contribution":"match"},"amount":450.00},{"account":{"employee":"Ben","period_end":"2026-01-31","contribution":"saving"},"amount":50.32},{"account":{"employee":"Ben","period_end":"2026-01-31","contribution":"match"},"amount":25.16}],"notes":[{"employee":"Ann","period_end":"2026-01-31","lines":["gross is 15000.00"]},{"employee":"Ben","period_end":"2026-01-31","lines":["gross is 1677.42"]}],"inputs":{"plan":"# The staff retirement plan\nperiods monthly from 2026-01-01\n\nfact salary              # a year's pay\nfact share default 3%    # how much of their pay the employee saves\nevent bonus\n\nrate match_rate    50% from 2026-01-01\n                   75% from 2026-07-01\nrate saving_limit  24_500 from 2026-01-01\n\namount gross = prorate(salary / 12) + bonus\n\ncontribution saving = gross * at_end(share)\n  cap at_end(saving_limit) per year\n\n# The employer matches savings of up to 6% of pay.\ncontribution match = min(saving, gross * 6%) * prorate(match_rate)\n  cap 2_000 per year\n","rows_removed":[],"rows_added":[{"employee":"Ann","date":"2026-01-01","fact":"salary","value":"180000","note":""},{"employee":"Ann","date":"2026-01-01","fact":"share","value":"6%","note":""},{"employee":"Ann","date":"2026-03-20","fact":"bonus","value":"10000","note":"sales award"},{"employee":"Ben","date":"2026-01-19","fact":"salary","value":"48000","note":"hired"}]}}
