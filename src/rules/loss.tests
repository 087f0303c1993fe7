const usual = Allowances { transfer_allowance: 2, packaging_allowance: 3 }

expect not usual.judge(:transfer, 1000, 20).is_excessive
expect usual.judge(:transfer, 1000, 20.001).is_excessive
expect not usual.judge(:packaging, 1000, 30).is_excessive
expect usual.judge(:write_off, 1000, 0.001).is_excessive
