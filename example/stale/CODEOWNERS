/payments/          @pay
/payments/api/*.go  @api
/legacy/            @old
/mobile/            @apps  #audit:keep until the app moves in
*.go                @gophers
