# Reviews

## 2027-01-07, at 8092ca3

No bug was found. The cases under "For the owner to decide" break no written rule, but could hurt a user.

### What was tried
All the data was simulated, and run through the built program.
- 3,000 random small files, half with labels and some with bad readings, against a separate scan of the chi-square. No rival was missed, no range was too wide, and nothing panicked.
- 1,000 wanted divisions against trying every step. All agreed.
- 3,700 sessions that made each proposed measurement and ran again. The true calibration was never lost, but see 1 below.
- A byte order mark, CRLF, rows cut short, repeated columns, decimal commas, `nan`, empty files, clashing `--want`s, and the extremes of heights, voltages, limit and step. Each was read correctly or refused.
- Large runs: 10,500 peaks took 2.5 s, or 61 s with `--min-vpi 0.002`. 2,000 repeats of one peak took 22 s, and 6,349 rivals at the deepest search took 54 s.

### For the owner to decide
The options are `--floor 3 --limit 5 --step 0.01` and the true Vpi is 3.4 V, unless others are given.

1. **Should a pair of peaks be proposed when the rivals only differ there in their totals?** With a Vpi of 1.1 V, give the labeled rows `1.2,0,136.2,a` and `1.2,1,28.2,a`, and `--floor 100 --min-vpi 0.9`. The report asks for orders 0 and 1 at 0.01 V, forecasts 62.99% against 89.56%, and says "These come closest". But both rivals put over 99.9% in the carrier there. The forecasts differ because an unseen sideband counts as the floor, as you specified. Adding that spectrum (999.6 and 0.2) gives the same rivals and the same request. The pair at 0.5 V (304.3 and 298.9) leaves only the true one. A request was repeated with no rival removed in 23 of 2,500 sessions with the floor at 3% to 10% of the light, and in none of 1,200 at 0.3% to 3%.
2. **Should a column headed `Spectrum` be refused?** It's ignored without a word, so the file is fitted at one power. With a 15% drop in power, give `1.5,-1,290.9,a`, `1.5,1,290.9,a`, `2,-1,287.8,b` and `2,1,287.8,b`, and `--min-vpi 2 --want 0=0`. Under `spectrum`, the file is rightly refused. Under `Spectrum`, the range is 2.844 to 3.101 V and the report says "Set 2.27 V.", which leaves 2.8% in the carrier. With that heading, examples/drifting.csv is a poor fit that blames a good peak.
3. **Should the report warn when every sideband is near the floor?** README.md says that it takes hundreds to pull Vpi low, but tens do. Repeat orders -1, 0 and 1 at 0.1 V, with a total of 1000, the default noise and `--min-vpi 1 --want 0=0`. The range missed the true Vpi in 27 of 100 runs with 20 sidebands, and in 83 with 40. With 200, all 100 runs said to set a voltage that misses the tolerance, such as "Set 2.16 V." for a null at 2.6 V.
4. **Should the worst peak's line itself say that it's only a pointer?** In three spectra of four peaks, a reading that was 2 or 10 times too high was named in 200 of 200 runs. With one written as 0 or a tenth of its height, a good peak was named in 124 of 200. A mistyped voltage can do that too, which README.md doesn't say: change `2,1,` to `200,1,` in examples/drifting.csv, and it names order -1 at 2.000 V.
5. **Should a Vpi below the default search get a caution?** Give the carrier at 0 V and orders 0 and 1 at 4 V, for a Vpi from 0.15 to 0.39 V. In 45 of 100 runs, only wrong calibrations were listed, with no poor-fit warning. The first line does give the range that was searched, and none of them said to set a wrong voltage.
