<svg xmlns="http://www.w3.org/2000/svg" viewBox="0 0 32 32"><circle cx="8" cy="10" r="7" fill="#b08d6a"/><circle cx="24" cy="10" r="7" fill="#b08d6a"/><circle cx="8" cy="10" r="4" fill="#f2b5b0"/><circle cx="24" cy="10" r="4" fill="#f2b5b0"/><ellipse cx="16" cy="20" rx="11" ry="10" fill="#b08d6a"/><circle cx="12" cy="19" r="1.6"/><circle cx="20" cy="19" r="1.6"/><circle cx="16" cy="24" r="2" fill="#d9707a"/></svg>
