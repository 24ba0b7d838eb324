{"period":{"first":"2026-02-01","last":"2026-02-28"},"contributions":["saving","match"],"postings":[{"account":{"employee":"Ann Lee","period_end":"2026-01-31","contribution":"saving"},"amount":900.00},{"account":{"employee":"Ann Lee","period_end":"2026-01-31","contribution":"match"},"amount":450.00},{"account":{"employee":"Ann Lee","period_end":"2026-02-28","contribution":"saving"},"amount":900.00},{"account":{"employee":"Ann Lee","period_end":"2026-02-28","contribution":"match"},"amount":450.00},{"account":{"employee":"Ben","period_end":"2026-02-28","contribution":"saving"},"amount":120.00},{"account":{"employee":"Ben","period_end":"2026-02-28","contribution":"match"},"amount":60.00},{"account":{"employee":"Ann","period_end":"2026-01-31","contribution":"saving"},"amount":-900.00},{"account":{"employee":"Ann","period_end":"2026-01-31","contribution":"match"},"amount":-450.00}],"notes":[{"employee":"Ann Lee","period_end":"2026-02-28","lines":["gross is 15000.00"]},{"employee":"Ben","period_end":"2026-02-28","lines":["gross is 4000.00"]},{"employee":"Ann Lee","period_end":"2026-01-31","lines":["Ann Lee now has facts dated in or before this period","salary is 180000, not 0","share is 6%, not 3%, for 2026-01-31","gross is 15000.00, not 0.00","saving is 900.00, not 0.00","match is 450.00, not 0.00"]},{"employee":"Ann","period_end":"2026-01-31","lines":["Ann no longer has any facts dated in or before this period","salary is 0, not 180000","share is 3%, not 6%, for 2026-01-31","gross is 0.00, not 15000.00","saving is 0.00, not 900.00","match is 0.00, not 450.00"]}],"inputs":{"plan":"# The staff retirement plan\nperiods monthly from 2026-01-01\n\nfact salary              # a year's pay\nfact share default 3%    # how much of their pay the employee saves\nevent bonus\n\nrate match_rate    50% from 2026-01-01\n                   75% from 2026-07-01\nrate saving_limit  24_500 from 2026-01-01\n\namount gross = prorate(salary / 12) + bonus\n\ncontribution saving = gross * at_end(share)\n  cap at_end(saving_limit) per year\n\n# The employer matches savings of up to 6% of pay.\ncontribution match = min(saving, gross * 6%) * prorate(match_rate)\n  cap 2_000 per year\n","rows_removed":[{"employee":"Ann","date":"2026-01-01","fact":"salary","value":"180000","note":""},{"employee":"Ann","date":"2026-01-01","fact":"share","value":"6%","note":""},{"employee":"Ann","date":"2026-03-20","fact":"bonus","value":"10000","note":"sales award"}],"rows_added":[{"employee":"Ann Lee","date":"2026-01-01","fact":"salary","value":"180000","note":""},{"employee":"Ann Lee","date":"2026-01-01","fact":"share","value":"6%","note":""},{"employee":"Ann Lee","date":"2026-03-20","fact":"bonus","value":"10000","note":"sales award"}],"names":{"ann":"Ann Lee"}}}
