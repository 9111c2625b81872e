[
{"kind":"invoice","number":"INV-000417","date":"2024-03-15","visit":"V1","container":"MSKU1234565","payer":{"party":"shipper","name":"Acme Tea"},"lines":[{"item":{"lump_sum":"Storage 9 to 15 March"},"price":130.00},{"item":{"move":"M1"},"price":50.00},{"item":{"move":"M2"},"price":35.00},{"item":{"move":"M3"},"price":120.00}]}
]
