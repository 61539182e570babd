branches: 288506847 cycles, 135754643 direct, 0 dispatched, digest -6977127222696823516
sort: 301901979 cycles, 222092877 direct, 0 dispatched, digest 55379371007260
list: 307000306 cycles, 243000060 direct, 0 dispatched, digest 234271228817228304
hash: 375000007 cycles, 50000000 direct, 25000000 dispatched, digest 924209710165712
boxes: 299999974 cycles, 79999998 direct, 9999999 dispatched, digest -4576897702977967405
mixed: 308779174 cycles, 112693621 direct, 9868648 dispatched, digest -3083786168067140822
short: 281987000 cycles, 71439500 direct, 8812500 dispatched, digest -4658628459238937372
one instruction: runs 1 cycles
2,000 instructions: runs 200 cycles
a million instructions: runs 2000 cycles
arithmetic: 1,000,000,002 instructions, halted
fields: 500,000,004 instructions, halted
dispatch among 1 handler: 200,000,003 instructions, halted
dispatch among 1,921 handlers: 200,000,003 instructions, halted
dispatch among 1,921 in each set: 200,000,003 instructions, halted
wide sum: 179,996,803 instructions, halted
uneven records: 50,000,003 instructions, halted
deepest nesting: 1,048,576 instructions, handlers would nest deeper than max_depth
most memory: 805,306,363 instructions, records and results would take more than max_words
