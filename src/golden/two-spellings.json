{"period":{"first":"2026-01-01","last":"2026-01-31"},"contributions":["saving","match"],"postings":[{"account":{"employee":"Ayla Yılmaz","period_end":"2026-01-31","contribution":"saving"},"amount":1000.00},{"account":{"employee":"Ayla Yılmaz","period_end":"2026-01-31","contribution":"match"},"amount":300.00},{"account":{"employee":"AYLA YILMAZ","period_end":"2026-01-31","contribution":"saving"},"amount":150.00},{"account":{"employee":"AYLA YILMAZ","period_end":"2026-01-31","contribution":"match"},"amount":75.00}],"notes":[{"employee":"Ayla Yılmaz","period_end":"2026-01-31","lines":["gross is 10000.00"]},{"employee":"AYLA YILMAZ","period_end":"2026-01-31","lines":["gross is 5000.00"]}],"inputs":{"plan":"# The staff retirement plan\nperiods monthly from 2026-01-01\n\nfact salary              # a year's pay\nfact share default 3%    # how much of their pay the employee saves\nevent bonus\n\nrate match_rate    50% from 2026-01-01\n                   75% from 2026-07-01\nrate saving_limit  24_500 from 2026-01-01\n\namount gross = prorate(salary / 12) + bonus\n\ncontribution saving = gross * at_end(share)\n  cap at_end(saving_limit) per year\n\n# The employer matches savings of up to 6% of pay.\ncontribution match = min(saving, gross * 6%) * prorate(match_rate)\n  cap 2_000 per year\n","rows_removed":[],"rows_added":[{"employee":"Ayla Yılmaz","date":"2026-01-01","fact":"salary","value":"120000","note":""},{"employee":"Ayla Yılmaz","date":"2026-01-01","fact":"share","value":"10%","note":""},{"employee":"AYLA YILMAZ","date":"2026-01-20","fact":"bonus","value":"5000","note":""}]}}
