.email { display: block; font-weight: 400 }
