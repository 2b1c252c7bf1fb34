<svg xmlns="http://www.w3.org/2000/svg" viewBox="0 0 32 32"><path d="M16 3l3 9.5 10 .2-8 6.1 3 9.6-8-5.8-8 5.8 3-9.6-8-6.1 10-.2z" fill="#f4795b" stroke="#d6432f" stroke-width="3" stroke-linejoin="round"/></svg>
