{
  "interviews": {
    "security": {"minutes": 45},
    "values": {"minutes": 30, "panel_size": 2}
  },
  "interviewers": [
    {"name": "Bo", "skills": ["values"], "weekly_limit": 5, "hours": ["Mon-Fri 09:00-17:00"]},
    {"name": "Cy", "skills": ["security"], "weekly_limit": 2, "hours": ["Mon-Fri 09:00-17:00"]},
    {"name": "Di", "skills": ["values"], "weekly_limit": 4, "hours": ["Mon-Fri 09:00-17:00"]}
  ],
  "candidates": [
    {"name": "Jo", "needs": ["security", "values"], "available": []},
    {"name": "Kim", "needs": ["security"], "available": ["2027-01-14 09:00-12:00"]}
  ],
  "bookings": {
    "Jo": {"confirmed": true, "date": "2027-01-11", "sessions": [
      {"skill": "security", "time": "09:00-09:45", "panel": ["Cy"]},
      {"skill": "values", "time": "09:45-10:15", "panel": ["Bo", "Di"]}
    ]}
  }
}
