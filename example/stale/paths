payments/README.md
payments/api/charge.go
payments/api/refund.go
payments/ledger.go
search/index/a.py
search/query.py
tools/gen.go
tools/run.sh
