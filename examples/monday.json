{
  "interviews": { "coding": { "minutes": 60 }, "design": { "minutes": 45 } },
  "interviewers": [
    { "name": "Ada", "skills": ["coding", "design"], "weekly_limit": 1,
      "hours": ["Mon-Fri 09:00-17:00"] },
    { "name": "Bo", "skills": ["coding"], "weekly_limit": 5,
      "hours": ["Mon-Fri 09:00-17:00"], "busy": ["Mon 12:00-13:00"] }
  ],
  "candidates": [
    { "name": "Jo", "needs": ["coding"], "available": ["2027-01-11 09:00-12:00"] },
    { "name": "Kim", "needs": ["coding", "design"], "available": ["2027-01-11 13:00-14:45"] },
    { "name": "Lee", "needs": ["design"], "available": ["2027-01-11 09:00-17:00"] }
  ]
}
